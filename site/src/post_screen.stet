// Where a host posts a chain.
import router
import ../../src/puzzles
import ./closing { RunField }
import ./layout { Field, Shell }

view PostScreen() at "/post" in Shell {
  <title>"Post a chain"</title>
  <h1>"Post a chain"</h1>
  <form
    class="card"
    on.submit={
      id = await Server.puzzles.post(form)
      router.push("/puzzles/{id}")
    }
  >
    <Field label="Chain" name="chain" required/>
    <Field label="Title" name="title" required/>
    <div><label>"Description" <textarea name="description"></textarea></label></div>
    <RunField label="Keep it open"/>
    <footer><button class="primary">"Post"</button></footer>
  </form>
}
