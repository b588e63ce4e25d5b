// Chains that researchers use to compare ways of folding, which a host can post as they are.
import server/backend { Staff }
import ../share/chains { Chain }
import ./state { State, chain_key }

pub data Classic { key title: Text, chain: Chain, best_known: Int }

// These are from Unger and Moult's benchmark of 1993.
const classics = [
  Classic { title: "First twist", chain: "OWOWWOOWOWWOWOOWWOWO", best_known: 9 },
  Classic { title: "Even spacing", chain: "OOWWOWWOWWOWWOWWOWWOWWOO", best_known: 9 },
  Classic { title: "Four anchors", chain: "WWOWWOOWWWWOOWWWWOOWWWWOO", best_known: 8 },
  Classic { title: "Oily heart", chain: "WWWOOWWOOWWWWWOOOOOOOWWOOWWWWOOWWOWW", best_known: 14 },
  Classic {
    title: "The long one",
    chain: "WWOWWOOWWOOWWWWWOOOOOOOOOOWWWWWWOOWWOOWWOWWOOOOO",
    best_known: 23,
  },
]

export query unposted(_host: Staff, db: State) -> List<Classic> {
  classics.filter(classic => db.puzzles.find(it => it.chain, chain_key(classic.chain)) is none)
}
