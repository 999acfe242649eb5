// The three hundred homework rooms, as the finder listed them. People have links to them and scores
// in them, so rooms.txt must stay as it is.
import ./class { Class }
import ./homework { Homework, RoomSet, per_set }
import ./lessons
import ./listing
import ./puzzle { Puzzle }
import ./solver

const listed: Str = embed "rooms.txt"

// These are read as the page is built, so a damaged line stops the build.
pub const all: List<Puzzle> =
  listed.lines().map(line => listing.read(line) else panic("rooms.txt has a damaged line"))

pub fn find(homework: Homework) -> read Puzzle {
  all[Int(homework.set) * per_set + homework.number - 1]
}

// The build works these out. The pars take it a second or so, by the search that's proved to find
// the shortest win.
const are_pars_right: Bool = all.all(it => solver.shortest_route(Class(it.room))?.size == it.par)

const are_titles_right: Bool =
  RoomSet.all.all(set => set.homework().all(it => find(it).title == it.title()))

const are_titles_distinct: Bool =
  Set.of((lessons.all + all).map(it => it.title)).size == lessons.all.size + all.size

pub proof fn every_room_is_won_in_its_par_and_no_fewer() { claim are_pars_right }

// Scores are kept by title, so two that shared one would share a score.
pub proof fn every_room_and_lesson_has_its_own_title() {
  claim are_titles_right and are_titles_distinct
}
