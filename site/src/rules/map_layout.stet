// Lays out the map of a question. Each member is a box, and each vote is a thread that runs from
// its owner's box, through those of its holders, toward the room at the right.
import ./count { Votes }
import ./forest { parents_of }
import ./meeting { Meeting, MemberId, QuestionId }
import ./trail { next_holder }

pub const box_width = 120
pub const margin = 14
pub const heading_height = 34
const least_width = 680
const least_gap = 48
const least_box_height = 28
const lane_height = 6
const box_spacing = 12

// `threads` counts the box's own and those of everyone behind it.
pub data Box { key id: MemberId, x: Int, y: Int, height: Int, threads: Int, is_dead_end: Bool }

// A thread crosses each box on its way at one of these heights.
pub data Crossing { box: MemberId, x: Int, y: Int }
pub data Thread { key owner: MemberId, crossings: List<Crossing> }

pub data Layout {
  width: Int,
  height: Int,
  room_height: Int,
  boxes: List<Box>,
  threads: List<Thread>,
}

// `route` goes from the member to the top of their tree.
data Branch { id: MemberId, route: List<MemberId>, is_stranded: Bool }

// A tree whose top is absent stops one column short of the room, which is column 0.
fn Branch.column(self) -> Int { @route.size - 1 + Int(@is_stranded) }

pub fn lay_out(meeting: Meeting, question: QuestionId, votes: Votes) -> Layout {
  branches = branches_of(meeting, question, votes)
  columns = max(branches.map(branch => branch.column()).max() else 1, 1)
  stride = max((least_width - 2 * margin - box_width) / columns, box_width + least_gap)
  width = columns * stride + box_width + 2 * margin
  sizes = measure(branches)

  var boxes = Map<MemberId, Box>(), next_top = Map<MemberId, Int>()
  var bottom = heading_height, room_height = heading_height
  for branch in branches {
    size = sizes[branch.id]
    var top = bottom
    if branch.route.get(1) is some(parent) {
      top = next_top[parent]
      next_top[parent] += size.span()
    } else {
      if branch.is_stranded and bottom == room_height { top += heading_height }
      bottom = top + size.span()
      if not branch.is_stranded { room_height = bottom }
    }

    next_top[branch.id] = top + (size.span() - size.behind) / 2
    boxes[branch.id] = Box {
      id: branch.id,
      x: margin + (columns - branch.column()) * stride,
      y: top + (size.span() - size.height()) / 2,
      height: size.height(),
      threads: size.threads,
      is_dead_end: branch.is_stranded and branch.route.size == 1,
    }
  }

  threads = branches.map(branch => thread_of(branch, boxes))
  Layout { width, height: bottom + margin, room_height, boxes: boxes.values(), threads }
}

// Each member comes just before all those whose votes pass through them. The trees that reach the
// room are first.
fn branches_of(meeting: Meeting, question: QuestionId, votes: Votes) -> List<Branch> {
  ids = meeting.members.keys()
  parents = parents_of(ids, id => next_holder(meeting, question, id))
  branches = ids.map(id => {
    var route: List<MemberId> = [id]
    while parents.get(route[route.size - 1]) is some(parent) { route.push(parent) }
    Branch { id, is_stranded: not meeting.is_present(route[route.size - 1], question), route }
  })

  branches.sorted_by(branch => {
    (branch.is_stranded, branch.route.reversed().map(id => votes.position(id) else 0))
  })
}

// `behind` is the height that's taken by all the boxes that lead to this one.
data Extent { threads: Int = 1, behind: Int = 0 }

fn Extent.height(self) -> Int { max(least_box_height, (@threads + 2) * lane_height) }

fn Extent.span(self) -> Int { max(@height() + box_spacing, @behind) }

fn measure(branches: [Branch]) -> Map<MemberId, Extent> {
  var sizes = Map.of(branches, branch => (branch.id, Extent {}))
  for branch in reverse branches {
    parent = branch.route.get(1) else continue
    size = copy sizes[branch.id]
    sizes[parent].threads += size.threads
    sizes[parent].behind += size.span()
  }

  sizes
}

// Threads keep the order of their owners' boxes, so that they never cross each other.
fn thread_of(branch: Branch, boxes: Map<MemberId, Box>) -> Thread {
  place = boxes.position(branch.id) else panic("every member has a box")
  crossings = branch.route.map(id => {
    box = boxes[id]
    lane = place - (boxes.position(id) else panic("every member has a box"))
    from_middle = (2 * lane - (box.threads - 1)) * lane_height / 2
    Crossing { box: id, x: box.x, y: box.y + box.height / 2 + from_middle }
  })

  Thread { owner: branch.id, crossings }
}
