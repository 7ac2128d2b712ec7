// The state of the interface, and what the user can do to it.
import io
import unicode
import ./archive { Entry }
import ./documents { Document }
import ./form { Form, Item, Original, Setup }
import ./formats { Format }
import ./spelling { Change }
import ./storage { Saved, Stamp }
import ./visible

pub table Page | title: Str        | needs_name: Bool | is_of_form: Bool {
  full_name    | "Name"            | false            | true
  parts        | "Parts"           | true             | true
  documents    | "Documents"       | true             | true
  review       | "Review"          | true             | true
  tables       | "Spelling tables" | false            | false
  records      | "Records"         | false            | false
}

// A dialog is about the row that's selected on its page, and holds what has been entered so far.
pub type Dialog =
  | split(after: Size)
  | own_spelling(Text)
  | document(Document, is_new: Bool)
  | choices(Format, part: Size)
  | written_form(Format, part: Size, Text)
  | new_table(Text)
  | entry(letters: Text, spelling: Text, is_new: Bool)
  | remove_entry(letters: Text, spelling: Text)
  | record(id: Text, Saved, Standing)

// A replaced record has the current one's full name, unless that can't be read.
pub type Standing = current | replaced(full: Text?)

// The question of whether to discard a form that isn't saved, by what would come next.
pub type Discard = to_quit | to_start_again | to_correct(id: Text)

pub data App {
  setup: Setup,
  form: Form = Form {},
  // It gives each form fields of its own, since a field remembers what was cut or can be undone.
  form_number: Int = 1,
  // It's chosen before any try to save, since a panic in a save would undo what that event stored.
  stamp: Stamp? = none,
  // The full name as it's being typed. It's divided into parts when its page is left.
  typed_name: Text = "",
  page: Page = :full_name,
  row: Size = 0,
  // The title of the spelling table that its page shows.
  shown_table: Text = spelling.general,
  // The records as they were when their page was opened. It's frozen since each key copies the App.
  entries: Frozen<List<Entry>> = Frozen.of([]),
  query: Text = "",
  dialog: Dialog? = none,
  // The last is asked on top of the others and of any dialog, which are back if the form is kept.
  questions: List<Discard> = [],
  // What the last key did, or why it was refused.
  notice: Text = "",
  // Whether the last key would have accepted a row that the screen has no room for.
  was_too_small: Bool = false,
}

pub fn App.go_to(edit self, page: Page, folder: Path) {
  if page is :records {
    @query.clear()
    @entries = Frozen.of(archive.load(folder)) catch e {
      @notice = "The records can't be listed: {e}"
      return
    }
  }

  @form.name.set_full(@typed_name)
  @row = 0
  @shown_table = @form.name.language
  if page.needs_name and @form.name.parts.is_empty() {
    @page = :full_name
    @notice = "Enter the customer's name first."
  } else {
    @page = page
  }
}

pub fn App.has_unsaved_work(self) -> Bool {
  @form.corrects is not none
    or not (@typed_name.is_empty()
      and @form.name.greeting.is_empty()
      and @form.documents.is_empty())
}

// A form whose name has been cleared may still have its settings.
pub fn App.is_form_new(self) -> Bool { @typed_name.is_empty() and @form == Form {} }

pub fn App.close_topmost(edit self) {
  if @questions.pop() is none { @dialog = none }
}

// What's said about a key lasts until the next one.
pub fn App.clear_notices(edit self) {
  @notice.clear()
  @was_too_small = false
}

// Leaves nothing of the last customer.
pub fn App.start_again(edit self) { self = App { setup: @setup, form_number: @form_number + 1 } }

// The form is cleared only once its record is on the disk.
pub fn App.save(edit self, folder: Path) {
  // What's saved is this form's record, which there is only if every row is accepted.
  claim storage.save_record.calls.size <= 1
  claim if (old @form).finish(old @setup) returns _ { storage.save_record called }
  claim before storage.save_record(_, key, record) {
    (old @form).finish(old @setup) returns finished
      and identical(record, finished)
      and old @stamp is some(stamp)
      and key == stamp.key_for(record)
  }

  // After a save, the next customer can't get the same key. Otherwise nothing is lost.
  claim if storage.save_record returned _ {
    @stamp is none and @form == Form {} and @typed_name.is_empty()
  } else {
    identical(self, App { ..old self, notice: @notice })
  }

  record = @form.finish(@setup) catch e {
    @notice = match e {
      form.NotAccepted(_) => "Not saved: the customer has to accept every row first."
      form.Unchanged(_) => "Nothing has changed."
    }

    return
  }

  key = (@stamp else panic("a row was accepted, so there's a stamp")).key_for(record)
  storage.save_record(folder, key, record) catch e {
    @notice = if e is storage.AlreadyCorrected(_) {
      "Not saved: this record has already been corrected."
    } else {
      "Saving failed, so press s to try again: {e}"
    }

    return
  }

  @start_again()
  @notice = "Saved as {storage.id_for(key, record)}. Ready for the next customer."
}

pub fn App.open_record(edit self, folder: Path, id: Str) {
  (saved, standing) = look_up(folder, id) catch e {
    @notice = "Record {id} can't be read: {e}"
    return
  }

  @dialog = :record(id, saved, standing)
}

fn look_up(folder: Path, id: Str) -> (Saved, Standing) {
  saved = storage.read_record(folder, id)
  latest = storage.latest_after(folder, id) else return (saved, :current)
  (saved, :replaced(archive.read_summary(folder, latest)?.full))
}

// Starts a correction, or asks first if that would lose a form. It looks the record up again, since
// another terminal may have replaced it while it was open.
pub fn App.correct(edit self, folder: Path, id: Str, may_discard: Bool) {
  @questions.clear()
  (saved, standing) = look_up(folder, id) catch e {
    @notice = "Record {id} can't be read: {e}"
    return
  }

  if standing is :replaced(_) {
    @dialog = :record(id, saved, standing)
    @notice = "This record has been replaced, so it can't be corrected."
  } else if @has_unsaved_work() and not may_discard {
    @questions.push(:to_correct(id))
  } else {
    @start_again()

    // The record's table may be one that another terminal has made or changed since this started.
    @setup.tables = storage.read_tables(folder) catch e {
      @notice = "The spelling tables may be out of date: {e}"
      @setup.tables
    }

    @form = Form.correcting(Original { id, record: saved.record }, @setup.tables)
    @typed_name = @form.name.full
  }
}

// After the last table comes the first again.
pub fn App.table_after(self, title: Text) -> Text {
  titles = @setup.tables.by_title.keys()
  next = if titles.find(title) is some(at) { at + 1 } else { 0 }
  titles[next % titles.size]
}

// Saves the change at once. If it can't, the tables and the dialog stay as they were.
pub fn App.change_tables(edit self, folder: Path, change: Change) {
  @setup.tables = storage.change_tables(folder, change) catch e {
    @notice = match e {
      spelling.Refusal(refusal) => refusal.message
      storage.Damaged(damaged) => "Not changed: {damaged}"
      io.Error(error) => "Saving the change failed: {error}"
    }

    return
  }

  @dialog = none
  by_title = @setup.tables.by_title
  match change {
    :add_table(title) => @shown_table = title
    :remove_empty_table(title) => @notice = "Removed the {title} table."
    :set_entry(title, letters, _) => {
      @row = by_title.get(title)?.keys().find(spelling.entry_key(letters)) else panic("it was set")
    }
    :remove_entry(_, letters) => @notice = "Removed the entry for “{letters}”."
  }

  if not by_title.has(@shown_table) { @shown_table = spelling.general }
  if not by_title.has(@form.name.language) { @form.name.language = spelling.general }
}

pub fn App.enter_document(edit self, document: Document, is_new: Bool) {
  if unicode.trim(document.title).is_empty() or visible.is_blank(document.shown) {
    @notice = "Say which document it is, and the name that it shows."
    return
  }

  if is_new {
    @row = @form.documents.size
    @form.documents.push(document)
  } else {
    @form.documents[@row] = document
  }

  @dialog = none
}

// Accepts an item, and moves on to the next row that still needs the customer.
pub fn App.accept(edit self, item: Item) {
  @form.accept(item)
  if @stamp is none { @stamp = Stamp.new() }
  rows = @form.rows(@setup)
  waiting = range_after(@row, rows.size).first_where(index => not @form.is_accepted(rows[index]))
  if waiting is some(index) { @row = index }
}

// The positions after `start`, and then those before it.
fn range_after(start: Size, count: Size) -> List<Size> {
  List.filled_by(count, step => Size((start + 1 + step) % count))
}
