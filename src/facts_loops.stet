// Finds the facts that would make an animal its own ancestor.
part of facts

// Nothing says which parent in a loop is the wrong one, so each that's stated gets a remark.
fn refuse_loops(herd: Herd, facts: [Fact], directory: Directory) -> List<Remark> {
  proved require directory.is_index_of(herd.animals, herd.animals.size)
  claim not result.is_empty()

  loops = Graph
    .of(herd.all_parents(), (edges, pair) => {
      edges.add_all([pair.sire, pair.dam].filter_map(parent => parent))
    })
    .cycles()
  var refusals = List<Remark>()
  for fact in facts {
    :parent(calf_name, sex, parent_name) = fact.statement else continue

    // A fact that wasn't added has its remark already.
    calf = directory.find(calf_name, :calf, herd.animals) catch _ { continue }
    parent = directory.find(parent_name, :parent(sex), herd.animals) catch _ { continue }
    if herd.stated.get((calf, sex)) != parent { continue }

    if loops[calf] is not none and loops[calf] == loops[parent] {
      reason = "{describe(calf, herd)} would be its own ancestor"
      refusals.push(Remark { line: fact.line, message: why_not(parent, reason, herd) })
    }
  }

  if refusals.is_empty() { panic("birth lines alone make no loop") }
  refusals
}
