// Finds the facts that would make an animal its own ancestor.
part of facts

// A sire or dam line that was added, with the animals that it names.
data Link { line: Int, calf: Id, parent: Id }

// Nothing says which parent in a loop is the wrong one, so each that's stated gets a remark.
fn refuse_loops(herd: Herd, links: [Link]) -> List<Remark> {
  claim not result.is_empty()

  loops = Graph
    .of(herd.all_parents(), (edges, pair) => {
      edges.add_all([pair.sire, pair.dam].filter_map(parent => parent))
    })
    .cycles()
  var refusals = List<Remark>()
  for link in links {
    Link { line, calf, parent } = link
    if loops[calf] is not none and loops[calf] == loops[parent] {
      reason = "{describe(calf, herd)} would be its own ancestor"
      refusals.push(Remark { line, message: why_not(parent, reason, herd) })
    }
  }

  if refusals.is_empty() { panic("birth lines alone make no loop") }
  refusals
}
