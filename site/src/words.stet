import ../../share/direction { contained }

// Shows a name or a title in its own direction, and leaves the words around it in their order.
pub view Words(text: Str, ...bdi) {<bdi ...>{contained(text)}</bdi>}
