// The `class` command, which saves a roster's sheets and keys as one file, and then lists them.
import io
import ../booklet
import ../picture { Paper }
import ../roster
import ../seating { ClassSeed }

pub data UnreadableRoster { cause: io.Error }
pub data UnsavedClass { name: Text, cause: io.Error }

pub fn make(roster_file: Path, folder: Path, seed: ClassSeed, paper: Paper) {
  // Nothing is made until every child has a puzzle, and nothing is printed until the file is saved.
  claim before io.make_folders(_, _) { seating.deal returned _ }
  claim before io.save(_, _, _) { seating.deal returned _ and io.printed() == [] }
  claim io.printed() == [] or io.save returned _

  // Those are its only ways to change a file or a folder, so nothing gets around that order.
  claim never uses files except [files.read, io.make_folders, io.save]

  // Dealing can take minutes. The given seeds are checked before it, and then the folder.
  claim if fails seating.Clash(_) or fails seating.UnclearSeed(_) { seating.deal never called }
  claim before check_folder(_) { seating.reserve returned _ }
  claim before seating.deal(_, _) { check_folder returned _ }

  contents = io.read(roster_file) catch cause { fail UnreadableRoster { cause } }
  chart = seating.reserve(roster.parse(contents))

  name = "class-{seed}.html"
  check_folder(folder) catch cause { fail UnsavedClass { name, cause } }

  handouts = seating.deal(chart, seed)
  drawn = booklet.draw(handouts, "Follow Your Own Noodle, class {seed}", paper)

  {
    io.make_folders(folder)
    io.save("{folder}/{name}", drawn.html)
  } catch cause {
    fail UnsavedClass { name, cause }
  }

  io.with_stdout(add => {
    for handout in handouts {
      add("{handout.child.name} · {picture.caption(handout.puzzle, handout.seed)}\n")
    }

    add("Saved {name}, {drawn.pages} pages\n")
  })
}

// Fails as making the folder would, if something else is in its place or in that of one above it.
fn check_folder(folder: Path) {
  // A broken link is a path that exists but leads nowhere when it's opened. Keep the two calls in
  // this order. If opening came first and found nothing, and another run then made the folder, it
  // would be mistaken for a broken link.
  is_taken = io.exists(folder)
  _ = io.Folder.open_to_read(folder) catch e {
    is_broken_link = is_taken and e.reason is :missing | :invalid
    if e.reason is :not_folder or is_broken_link { fail e }
  }
}
