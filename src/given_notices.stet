// The notices that are given by --notice: reading them, finding where each belongs, and saving it.
import io
import ./bad_history { BadHistory }
import ./filings_folder
import ./folder_names { Slot, file_in, file_of, free_notice_name, place_of, submission_file }
import ./notice
import ./records { Mistake }
import ./submission { Header, number_text }

// It's read once, so what's saved is what was checked.
pub type Given {
  pub readonly file: Path,
  pub readonly text: Frozen<Text>,
  pub readonly header: Header,
}

// The attempt to read one. A failure is kept for later, since a bad table is reported first.
pub type Download { pub readonly file: Path, outcome: Outcome }

type Outcome = given(Given) | unsound(BadHistory) | unreadable(io.Error)

pub fn download(file: Path) -> Download {
  claim result.is_from(file)

  given = read_given(file) catch failure {
    outcome: Outcome = match failure {
      BadHistory(bad) => :unsound(bad)
      io.Error(e) => :unreadable(e)
    }

    return Download { file, outcome }
  }

  Download { file, outcome: :given(given) }
}

fn read_given(file: Path) -> Given {
  claim if succeeds { result.is_from(file) }

  text = io.read(file).into_text() else fail bad_history.not_text(file)
  header = notice.header_of(text) catch Mistake(mistake) {
    fail bad_history.bad_line(file, mistake)
  }

  Given { file, text: Frozen.of(text), header }
}

pub fn Download.to_given(self) -> Given {
  match @outcome {
    :given(given) => given
    :unsound(bad) => fail bad
    :unreadable(e) => fail e
  }
}

// Fails if a notice answers a submission that isn't among these numbered folders.
pub fn refuse_strays(folder: Path, numbered: [Text], given: [Given]) {
  claim succeeds == every one in given { numbered.has(zero_padded(one.header.number, 4)) }

  for one in given {
    if not numbered.has(number_text(one.header.number)) {
      fail bad_history.stray_notice(one.file, one.header, folder)
    }
  }
}

// A folder that doesn't exist yet has no submission for any notice to answer.
pub fn refuse_any(folder: Path, given: [Given]) {
  claim succeeds == given.is_empty()

  if given.first() is some(one) { fail bad_history.stray_notice(one.file, one.header, folder) }
}

// Where the given notices belong.
pub data Slots {
  given: Map<Slot, Given> = Map(),  // in the order in which they were given
  stored: Set<Slot> = Set(),        // the slots that have their notice already
}

// A notice that's given again keeps its slot, so a run that was cut short can just be repeated.
pub fn find_slots(folder: Path, take given: List<Given>) -> Slots {
  claim if succeeds { result.has_just(old given) }
  claim if succeeds {
    every slot, _ in result.given {
      any one in old given { one.header.number == slot.number }
    }
  }

  var slots = Slots {}
  for at, one in take given {
    invariant slots.has_just((old given)[..at])
    invariant every slot, _ in slots.given {
      any done in old given { done.header.number == slot.number }
    }

    if slots.given.any((_, earlier) => earlier.text == one.text) { continue }
    number = one.header.number
    place = place_of(folder, number)
    var names = filings_folder.notice_names(place)
    names.retain(name => not slots.given.has(Slot { number, name }))
    stored = find_copy(one, place, names, if_unreadable: :stop)
    name = stored else free_notice_name(slots.stored_then_given_names(folder, number))
    if stored is not none { slots.stored.add(Slot { number, name }) }
    slots.given[Slot { number, name }] = one
  }

  slots
}

// Returns the names of a submission's stored notices, and then those that its given ones will have.
pub fn Slots.stored_then_given_names(self, folder: Path, number: Int) -> List<Text> {
  claim if succeeds {
    any filings_folder.notice_names(place) returned stored {
      place == place_of(folder, number) and every name in stored { result.has(name) }
    }
  }

  claim if succeeds {
    every slot, _ in @given { slot.number != number or result.has(slot.name) }
  }

  var names = filings_folder.notice_names(place_of(folder, number))
  for slot, _ in @given {
    if slot.number == number { names.push_unique(slot.name) }
  }

  names
}

// The file to name in a message about the notice in this slot.
pub fn Slots.source_of(self, folder: Path, slot: Slot) -> Path {
  @given.get(slot)?.file else file_of(folder, slot.number, slot.name)
}

// Returns where the submission that a download answers has it already. This is for a run that's
// been refused, perhaps for a damaged folder, so it passes over what it can't read.
pub fn Download.find_saved(self, folder: Path) -> Path? {
  claim if result is some(path) {
    @outcome is :given(one) and io.read_text(path) returned one.text.value
  }

  :given(given) = @outcome else return none
  place = place_of(folder, given.header.number)
  names = filings_folder.notice_names(place) catch _ { return none }
  name = find_copy(given, place, names, if_unreadable: :pass_over) catch _ { return none }
  file_in(place, try name)
}

type IfUnreadable = stop | pass_over

// Returns the first of these names whose file has the given notice, byte for byte.
fn find_copy(given: Given, place: Path, names: [Text], if_unreadable: IfUnreadable) -> Text? {
  for name in names {
    stored = io.read_text(file_in(place, name)) catch e {
      if if_unreadable is :pass_over { continue }
      fail e
    }

    if stored == given.text.value { return name }
  }

  none
}

// Returns where it was saved, or none if it was there already. It never replaces a file.
pub fn save(folder: Path, slot: Slot, given: Given, is_stored: Bool) -> Path? {
  claim before io.save_new(target, contents, _) {
    target == file_of(folder, slot.number, slot.name) and contents == given.text.bytes
  }

  claim if succeeds { (result is not none) == io.save_new returned _ }
  claim never uses files except [io.save_new, io.sync, io.sync_parent]

  path = file_of(folder, slot.number, slot.name)
  if is_stored {
    // A run that was cut short may have saved it without syncing it.
    io.sync(path)
    io.sync_parent(path)
    return none
  }

  io.save_new(path, given.text)
  path
}

// The rest is for claims.
pub spec fn Given.is_from(self, file: Path) -> Bool {
  any io.read(path) returned contents { path == file and contents == @text.bytes }
}

pub spec fn Download.is_from(self, file: Path) -> Bool {
  @file == file and if @outcome is :given(given) { given.is_from(file) } else { true }
}

pub spec fn Download.gave(self, given: Given) -> Bool {
  @outcome is :given(own) and identical(own, given)
}

// This text was read, without a mistake, as a notice for the submission in that numbered folder.
pub spec fn Given.answers(self, folder: Path, number: Int) -> Bool {
  any notice.parse(text, sent) returned _ {
    text == @text.value
      and sent.header.number == number
      and any submission.parse(stored) returned own {
        identical(own, sent)
          and io.read_text(file_of(folder, number, submission_file)) returned stored
      }
  }
}

// Each of these texts has a slot, and no other does.
pub spec fn Slots.has_just(self, given: [Given]) -> Bool {
  (every one in given {
    any _, other in @given { other.text == one.text }
  })
    and every _, other in @given {
      any one in given { other.text == one.text }
    }
}
