// A report of how far the work has got.
import json { Json }
import ./planner { Planner }

pub data Progress is Json { consumed: Int, unfinished: List<Unfinished> }

// The id is a post's, or for a link, that of the author whose shared list it leads to.
pub data Unfinished { kind: Kind, id: Text, feeds_left: Int }
pub type Kind = post | deletion | link

pub fn of(planner: Planner) -> Progress {
  var unfinished = planner.backlog.count_by_item().map((item, count) => match item {
    :post(id) => {
      kind: Kind = if planner.community.deleted.has(id) { :deletion } else { :post }
      Unfinished { kind, id, feeds_left: count }
    }
    :link(author) => Unfinished { kind: :link, id: author, feeds_left: count }
  })

  unfinished.sort_by(each => (Int(each.kind), each.id[..]))
  Progress { consumed: planner.community.consumed, unfinished }
}
