// Finds the submissions and notices in a client's folder, and adds a submission to it.
import file_details
import file_trees
import io
import system
import ./bad_history
import ./filing { Filing }
import ./folder_names { explanation_file, file_in, in_reading_order, is_further_notice }
import ./folder_names { is_submission_name, notice_file, place_of, submission_file }
import ./submission { number_text }

// Returns the folder's numbered names, apart from its plain files. Fails if one of those has the
// name that the next submission needs.
pub fn submission_names(folder: Path) -> List<Text> {
  claim if succeeds {
    any io.list_names(listed) returned names {
      listed == folder and are_submissions_among(result, folder, names)
    }
  }

  var numbered = List<Text>()
  names = io.list_names(folder)
  for at, name in names {
    invariant are_submissions_among(numbered, folder, names[..at])

    if not is_submission_name(name) { continue }
    path = file_in(folder, name)
    if kind_of(path) is not :file {
      numbered.push(name)
    } else if name == number_text(numbered.size + 1) {
      fail io.error(path, :not_folder)
    }
  }

  numbered
}

spec fn are_submissions_among(numbered: [Text], folder: Path, names: [Text]) -> Bool {
  (every name in numbered { names.has(name) }) and every name in names {
    numbered.has(name) or not is_submission_name(name) or was_plain_file(file_in(folder, name))
  }
}

spec fn was_plain_file(path: Path) -> Bool {
  any file_details.metadata(asked, follow) returned found {
    asked == path and not follow and found?.kind == :file
  }
}

// This doesn't follow a link. A name that was listed, but can't be looked up, isn't passed over.
fn kind_of(path: Path) -> system.FileKind {
  file_details.metadata(path, follow: false)?.kind else fail io.error(path, :missing)
}

// A submission that was moved or renamed may still have been sent, so it can't just be skipped. One
// in a hidden folder can, since that's what a save leaves if it's killed.
pub fn refuse_out_of_place(folder: Path) { refuse_out_of_place_below(folder, folder, :top) }

// The client's folder itself, one of its numbered folders, or any other folder below it.
type Level = top | numbered | other

fn refuse_out_of_place_below(folder: Path, place: Path, level: Level) {
  for name in io.list_names(place) {
    if name.starts_with(".") { continue }
    path: Path = "{place}/{name}"
    if name == submission_file and level is not :numbered {
      fail bad_history.out_of_place(path, folder)
    }

    if kind_of(path) is :folder {
      is_in_place = level is :top and is_submission_name(name)
      refuse_out_of_place_below(folder, path, if is_in_place { :numbered } else { :other })
    }
  }
}

// Returns the names of a submission's notices, in order of number. A gap is allowed, since it only
// leaves some records waiting.
pub fn notice_names(place: Path) -> List<Text> {
  claim if succeeds {
    any io.list_names(listed) returned names {
      listed == place and every name in names { result.has(name) or not is_further_notice(name) }
    }
  }

  claim if succeeds {
    result.has(notice_file) or io.exists(file_in(place, notice_file)) returned false
  }

  further = io.list_names(place).filter(name => is_further_notice(name))
  in_order = in_reading_order(further)
  if io.exists(file_in(place, notice_file)) { [notice_file] + in_order } else { in_order }
}

// Both files appear at once, in a new folder. This fails if the number is taken.
pub fn add(folder: Path, next: Filing, sheet: Str) {
  claim before file_trees.save_tree_with(place, options, _) {
    place == place_of(folder, next.submission.header.number)
      and options.durable
      and not options.replace_target
  }

  claim succeeds == file_trees.save_tree_with returned _
  claim never uses files except [file_trees.save_tree_with, file_trees.TreeWriter.add_file]

  options = system.TreeOptions { max_total_bytes: next.text.size + sheet.size, mode: 0o666 }
  file_trees.save_tree_with(
    place_of(folder, next.submission.header.number),
    options,
    (edit tree) => {
      tree.add_file(submission_file, fill: write => write(next.text))
      tree.add_file(explanation_file, fill: write => write(sheet))
    },
  )
}
