// What each rendition's playlist on disk has reached, for the other playlists to report. A
// supervisor only leaves its edge here and looks at the others', so none ever waits for another.
import ./playlist { Name, Report }
import ./window { LiveEdge }

pub shared port Edges = SavedEdges { record, reports_for }

pub type SavedEdges {
  names: List<Name>,  // in the command line's order
  edges: Map<Name, LiveEdge> = Map(),
}

pub fn SavedEdges.new(names: [Name]) -> SavedEdges { SavedEdges { names } }

// Call this once a playlist with that edge has been saved. One that lists nothing has none.
pub fn SavedEdges.record(edit self, name: Name, edge: LiveEdge?) {
  claim every other: Name {
    @edges.get(other) == if other == name { edge } else { (old @edges).get(other) }
  }

  if edge is some(listed) { @edges[name] = listed } else { @edges.swap_remove(name) }
}

pub fn SavedEdges.reports_for(self, own_name: Name) -> List<Report> {
  claim every report in result {
    report.name != own_name and @edges.get(report.name) == report.edge
  }

  @names
    .filter(name => name != own_name)
    .filter_map(name => Report { name, edge: try @edges.get(name) })
}
