import ./count { count_votes }
import ./helpers { motion }
import ./model { Person, society }

fn are_apart(a: Box, b: Box) -> Bool {
  (a.x - b.x).abs() >= box_width or a.y + a.height <= b.y or b.y + b.height <= a.y
}

test "boxes don't overlap, and only those who are present are in the room" (people: List<Person>) {
  meeting = society(people, 2, 2)
  layout = lay_out(meeting, motion, count_votes(meeting, motion))
  expect layout.boxes.size == people.size
  for box in layout.boxes {
    expect box.x >= 0 and box.y >= 0 and box.y + box.height <= layout.height
    expect layout.boxes.all(other => other.id == box.id or are_apart(box, other))
    is_in_room = box.x + box_width + margin == layout.width and box.y < layout.room_height
    expect is_in_room == meeting.is_present(box.id, motion)
  }
}

test "a thread goes through the boxes on its vote's path" (people: List<Person>) {
  meeting = society(people, 2, 2)
  votes = count_votes(meeting, motion)
  layout = lay_out(meeting, motion, votes)
  for thread in layout.threads {
    trail = votes[thread.owner].trail
    route = thread.crossings.map(crossing => crossing.box)

    // A circle's threads stop where it's cut open.
    expect route == if trail.ending == :circle { trail.path[..route.size] } else { trail.path[..] }
    for crossing in thread.crossings {
      box = layout.boxes.first_where(box => box.id == crossing.box) else panic("no box")
      expect box.y < crossing.y < box.y + box.height
    }
  }
}
