// These tests run the real main on a simulated machine, with a terminal.
import json
import sim
import extra/tui
import server/scenarios {
  HostProcess, becomes_true, main_host, read_file, run_command, start_command, write_file,
}
import ./formats
import ./keyboard { ctrl_c, ctrl_n, ctrl_q, ctrl_u, delete, down, escape, f1, f5, f6, left, right }
import ./storage { Saved }

fn with_branch(scene: fn()) { scenarios.run(main, autostart: false, scene) }

fn screen(app: HostProcess) -> Text {
  var pane = tui.Pane.new(80, 24, 0)
  _ = pane.push(app.terminal_output().bytes)
  pane.frame(0).text()
}

// Types the keys, and waits for the screen to show the text.
fn press(app: HostProcess, keys: Str, expected: Str) {
  app.type_text(keys)
  expect becomes_true(5s, () => screen(app).contains(expected))
}

fn start() -> HostProcess {
  app = start_command("", has_terminal: true)
  press(app, "", "Full name")
  app
}

fn review(app: HostProcess, full: Str) { press(app, "{full}\r\r4aaaaa", "5 of 5 accepted") }

fn save_ana(app: HostProcess) {
  review(app, "Ana García")
  press(app, "s", "Saved as")
}

// Opens the selected record on the Records page, and retypes its full name in a correction.
fn start_correction(app: HostProcess, full: Str) {
  press(app, "\rc", "This is a correction")
  press(app, "{ctrl_u}{full}\r\r4", "For the customer to review")
}

fn review_correction(app: HostProcess, full: Str) {
  press(app, f6, "Saved records")
  start_correction(app, full)
  press(app, "aaaaaa", "6 of 6 accepted")
}

fn correct(app: HostProcess, full: Str) {
  review_correction(app, full)
  press(app, "s", "Saved as")
}

// The name in each row of the Records page, once the query is typed.
fn listed(app: HostProcess, query: Str) -> List<Text> {
  press(app, f1, "Preferred greeting")
  press(app, "{f6}{query}", "Saved records")
  press(app, "", "│ {query}")
  rows = screen(app).lines()[5..22].map(line => line.trim_prefix("│ ").cut_text("  ").0.trim())
  rows.filter(row => not row.is_empty()).map(row => Text(row))
}

// Each record's file, in the order of its history.
fn files() -> List<(Text, List<u8>)> {
  var found = List<(Text, List<u8>)>()
  main_host().edit_disk(
    disk => for path, contents in disk.files {
      if path.contains("records/2") and path.ends_with(".json") { found.push((path, contents)) }
    }
  )

  found.sorted_by(((path, _)) => path.size)
}

fn records() -> List<Saved> {
  files().map(((path, contents)) => {
    json.decode_saved<Saved>(contents) catch e { panic("{path} is damaged: {e}") }
  })
}

fn saved_names() -> List<Text> { records().map(saved => saved.record.name.full).sorted() }

// Writes the formats that come with the program, and then Mainframe with these settings added.
fn add_mainframe(settings: Str) {
  standard = formats.standard_json.utf8_lossy().trim().trim_suffix("]")
  mainframe = `{"title":"Mainframe","max_length":40,"characters":"ABCDEFGHIJKLMNOPQRSTUVWXYZ ,/-.",`
    + `"is_in_capitals":true,"is_family_first":true`
  write_file("data/formats.json", "{standard},{mainframe}{settings}}]")
}

// Starting and stopping

test "it says so if there's no terminal" with scenarios {
  with_branch(() => {
    result = run_command("")
    expect result.exit_code == 1 and result.stderr.contains("can't use the terminal")
  })
}

test "the screen is put back after SIGTERM" with scenarios {
  with_branch(() => {
    app = start()
    app.signal(:term)
    expect app.wait_for_exit(1s) == 143 and app.terminal_output().contains("{escape}[?1049l")
  })
}

test "a second Ctrl-C ends it, and isn't a success" with scenarios {
  with_branch(() => {
    app = start()
    press(app, "Ana{ctrl_c}", "Discard it and quit?")
    app.type_text(ctrl_c)
    expect app.wait_for_exit(1s) == 130
  })
}

test "Ctrl-C asks before it quits, even at another question" with scenarios {
  with_branch(() => {
    (keys, question, beneath) = each(
      (ctrl_n, "Discard it and start a new one?", "new form"),
      ("{f6}\rc", "Discard it and start a correction?", "Card: ANA GARCIA"),
    )
    app = start()
    save_ana(app)
    press(app, "Ana Roy{keys}", question)
    press(app, ctrl_c, "Discard it and quit?")
    if each(false, true) {
      app.type_text(ctrl_c)
      expect app.wait_for_exit(1s) == 130
    } else {
      press(app, "n", question)
      press(app, "n", beneath)
      press(app, escape, "new form")
      press(app, f1, "│ Ana Roy ")
    }
  })
}

// The branch's formats and tables

test "the branch's own formats are used" with scenarios {
  with_branch(() => {
    write_file("data/formats.json", `[{"title":"Badge","max_length":4}]`)
    press(start(), "Sukarno\r\r", "Too long by 3 characters")
  })
}

test "formats are read only at the start" with scenarios {
  with_branch(() => {
    earlier = start()
    standard = formats.standard_json.utf8_lossy()
    write_file("data/formats.json", standard.replace(`"max_length": 21`, `"max_length": 5`))
    press(earlier, "Ana Roy\r\r", "Card             ANA ROY")
    press(start(), "Ana Roy\r\r", "Card             Too long by 2 characters")
  })
}

test "a damaged file is reported and left alone" with scenarios {
  with_branch(() => {
    file = each("formats.json", "spelling.json")
    write_file("data/{file}", "shopping list")
    result = run_command("")
    expect result.exit_code == 1 and result.stderr.contains("{file} can't be used")
    expect read_file("data/{file}") == "shopping list"
  })
}

test "a repeated format or entry is reported by name" with scenarios {
  with_branch(() => {
    (file, contents, problem) = each(
      (
        "formats.json",
        `[{"title":"A","max_length":5},{"title":"A","max_length":6}]`,
        "two formats are called “A”",
      ),
      (
        "spelling.json",
        `{"Mine":{"Ñ":"ny","ñ":"n"}}`,
        "“ñ” in the Mine table is blank or repeated",
      ),
    )
    write_file("data/{file}", contents)
    result = run_command("")
    expect result.exit_code == 1 and result.stderr.contains(problem)
  })
}

test "an after_family that can't be used is reported and left alone" with scenarios {
  with_branch(() => {
    (title, setting, problem) = each(
      (`"Mainframe"`, `"after_family":";"`, "after_family"),
      (`"Letter"`, `"after_family":", "`, "after_family needs is_family_first"),
      (`"Older system"`, `"after_family":", "`, "characters must include the mark"),
    )
    add_mainframe("")
    usable = read_file("data/formats.json") else panic("there are no formats")
    written = usable.replace(title, "{title},{setting}")
    write_file("data/formats.json", written)
    result = run_command("")
    expect result.exit_code == 1 and result.stderr.contains("formats.json can't be used")
    expect result.stderr.contains(problem)
    expect read_file("data/formats.json") == written
  })
}

test "a null after_family gets the message that any other wrong value gets" with scenarios {
  with_branch(() => {
    (title, value) = (`"Older system"`, each(`";"`, "null", "0", "true", "[]", "\{}"))
    written = formats.standard_json.utf8_lossy().replace(title, title + `,"after_family":` + value)
    write_file("data/formats.json", written)
    result = run_command("")
    expect result.exit_code == 1
    expect result.stderr.trim()
      == `intake: formats.json can't be used: "[3].after_family": must be ", ", "," or /`
    expect read_file("data/formats.json") == written
  })
}

test "a table's entry is removed only after y, and then stays removed" with scenarios {
  with_branch(() => {
    german = "{f5}l"
    app = start()
    before = read_file("data/spelling.json")
    press(app, german + delete, "Remove the entry for “ä” from the German table?")
    expect screen(app).contains("Written instead: ae")
    press(app, each("n", escape), "next table")
    expect read_file("data/spelling.json") == before

    press(app, "{delete}y", "Removed the entry for “ä”.")
    again = start()
    press(again, german, "╭ German")
    for shown in [screen(app), screen(again)] {
      expect not shown.contains("│ ä") and shown.contains("│ ö") and shown.contains("│ ü")
    }
  })
}

test "two terminals can edit a table at once, and the next start has both edits" with scenarios {
  with_branch(() => {
    (first, second) = (start(), start())
    press(first, "{f5}añ\rny", "An entry")
    press(second, "{f5}aš\rsh", "An entry")

    // A terminal that's paused for seconds rightly makes the other say that the tables are busy.
    sim.set_max_delay(200ms)
    simulate(only: [], () => {
      for app in [first, second] { app.type_text("\r") }
      for app in [first, second] { press(app, "", "next table") }
    })

    press(start(), "Peña Miloš\r\r", "PENYA MILOSH")
  })
}

// Saving

test "the first record in README.md is made as it's shown there" with scenarios {
  with_branch(() => {
    app = start()
    press(app, "María Fernanda García López\r\r", "Card             Too long")
    press(app, "ge{down}me{down}f{down}f", "Older system     GARCIA LOPEZ MARIA")
    expect screen(app).contains("Card             MARIA F GARCIA LOPEZ")
    press(app, "3aPassport\rMaria García López\r", "• “María” is “Maria”, with different accents.")
    expect screen(app).contains("• “Fernanda” doesn't appear.")
    press(app, "4aaaaaas", "Saved as")
    app.type_text(ctrl_q)
    expect app.wait_for_exit(1s) == 0 and saved_names() == ["María Fernanda García López"]
  })
}

test "a record is saved with its note, and the form is cleared" with scenarios {
  with_branch(() => {
    app = start()
    review(app, " Zoe\u{308}  Roy")
    press(app, "s", "Ready for the next customer.")
    expect not screen(app).contains("Roy")
    expect saved_names() == [" Zoe\u{308}  Roy"]
    expect records()[0].record.accepted_differences.has("Card: “Zoe\u{308}” is spelled “ZOE”.")
    app.type_text(ctrl_q)
    expect app.wait_for_exit(1s) == 0
  })
}

test "the saved note tells what follows the family name" with scenarios {
  with_branch(() => {
    add_mainframe(`,"after_family":", "`)
    app = start()
    press(
      app,
      "María Fernanda García López\r\rge{down}me{down}f{down}f",
      "GARCIA LOPEZ, MARIA FERNANDA",
    )
    press(app, "4aaaaaas", "Saved as")
    record = records()[0].record
    expect record.versions[3..].map(version => version.text)
      == ["GARCIA LOPEZ MARIA", "GARCIA LOPEZ, MARIA FERNANDA"]
    expect record.accepted_differences.filter(line => line.contains("followed"))
      == ["Mainframe: The family name is followed by “, ”."]
  })
}

test "a name that's split at its hyphen is saved, and opens again" with scenarios {
  with_branch(() => {
    app = start()
    press(app, "Jean-François Côté\r\rx{right.repeat(4)}\r>4aaaaas", "Saved as")
    expect saved_names() == ["Jean-François Côté"]
    expect records()[0].record.accepted_differences
      .has("Card: The hyphen after “Jean” is left out.")
    press(app, "{f6}\r", "Card: FRANCOIS JEAN COTE")
  })
}

test "nothing is saved before every row is accepted" with scenarios {
  with_branch(() => {
    press(start(), "Sukarno\r\r4aaaas", "the customer has to accept every row first")
    expect records().is_empty()
  })
}

test "two terminals can start at once, and save the same name at once" with scenarios {
  with_branch(() => {
    apps = [start_command("", has_terminal: true), start_command("", has_terminal: true)]
    for app in apps { press(app, "", "Full name") }
    for app in apps { review(app, "Li Wei") }
    for app in apps { app.type_text("s") }
    for app in apps { press(app, "", "Saved as") }
    expect saved_names() == ["Li Wei", "Li Wei"]
  })
}

test "a full disk loses nothing, and the save can be tried again" with scenarios {
  with_branch(() => {
    app = start()
    review(app, "Sukarno")
    main_host().edit_disk(disk => disk.free_bytes = 0)
    press(app, "s", "Saving failed")
    main_host().edit_disk(disk => disk.free_bytes = 1 << 30)
    press(app, "s", "Saved as")
    expect saved_names() == ["Sukarno"]
  })
}

test "whatever fails during a save, there's one whole record or none" with scenarios {
  with_branch(() => {
    app = start()
    review(app, "Ana")
    press(app, "s", "Saved as")
    review(app, "Sukarno")
    simulate(() => {
      app.type_text("s")
      _ = becomes_true(1m, () => app.exit_code() is not none or screen(app).contains("Sav"))
    })

    // After a failure or a panic, the form is still there to be saved again.
    if app.exit_code() is none and not screen(app).contains("Saved as") {
      press(app, "s", "Saved as")
    }

    if screen(app).contains("Saved as") {
      expect saved_names() == ["Ana", "Sukarno"]
    } else {
      expect app.exit_code() is not none
      expect saved_names() == ["Ana"] or saved_names() == ["Ana", "Sukarno"]
    }
  })
}

// Searching

test "a record is found by any version of its name, and shows its note" with scenarios {
  with_branch(() => {
    first = start()
    press(first, "Müller\r\rl4aaaaas", "Saved as")
    press(first, "Sukarno\r\r4aaaaas{f6}", "Müller")
    write_file("data/records/broken.json", "oops")

    second = start()
    press(second, f6, "Sukarno")
    press(second, "\r", "Record broken can't be read")
    press(second, "muell{down}\r", "Card: “Müller” is spelled “MUELLER”.")
    expect not screen(second).contains("Sukarno")
  })
}

test "a record is found by the name on a document, or by an own spelling" with scenarios {
  with_branch(() => {
    app = start()
    press(app, "Ana\r\r4aaaaas", "Saved as")
    press(app, "Zoë\r\roZoey\r3aPassport\rGrace\r4aaaaaas{f6}", "Saved records")
    press(app, "{each("grace", "zoey")}\r", "Passport: Grace")
  })
}

test "a record isn't found by its greeting" with scenarios {
  with_branch(() => {
    app = start()
    press(app, "Ana Roy\rAnnie\r4aaaaas", "Saved as")
    expect listed(app, "annie").is_empty()
    expect listed(app, "roy") == ["Ana Roy"]
  })
}

test "a history is searched and read, even after the program is started again" with scenarios {
  with_branch(() => {
    first = start()
    save_ana(first)
    for full in ["Ana Paz", "Ana Roy"] { correct(first, full) }
    for app in [first, start()] {
      expect listed(app, "garcia paz").is_empty()
      expect listed(app, "ana") == ["Ana Roy"]
      expect listed(app, "garcia") == ["Ana Roy, formerly Ana García"]
      press(app, "\r{left}{left}", "Card: “García” is spelled “GARCIA”.")
      press(app, "", "Replaced. The current full name is Ana Roy")
      press(app, "c", "can't be corrected")
    }
  })
}

// Corrections

test "a correction is reviewed and saved, and the first record's file stays as it was"
    with scenarios {
  with_branch(() => {
    app = start()
    press(app, "Elizabet Smith-Robertson\r\r{down}fx{right.repeat(4)}\r{down}e4aaaaas", "Saved as")
    first = files()[0]
    press(app, f6, "Elizabet Smith-Robertson")
    start_correction(app, "Elizabeth Smith-Robertson")
    press(app, "", "0 of 6 accepted")
    press(app, "aaaaa", "Full name: “Elizabet Smith-Robertson” → “Elizabeth Smith-Robertson”")
    press(app, "", "Card: “ELIZABET SMITH-R” → “ELIZABETH SMITH-R”")
    press(app, "", "Older system: “SMITH R ELIZABET” → “SMITH R ELIZABETH”")
    press(app, "s", "has to accept every row first")
    press(app, "as", "Saved as")
    expect files().size == 2 and files()[0] == first
    expect listed(app, "") == ["Elizabeth Smith-Robertson"]
  })
}

test "a record gets a new after_family only by a correction" with scenarios {
  with_branch(() => {
    add_mainframe("")
    press(start(), "Ana Roy\r\rg{down}f4aaaaaas", "Saved as")
    first = files()[0]

    add_mainframe(`,"after_family":", "`)
    app = start()
    press(app, "{f6}\r", "Mainframe: ROY ANA")
    press(app, "c\r\r4", "5 of 7 accepted")
    waiting = screen(app).lines().filter(line => line.contains("  to review"))
    expect waiting.size == 2 and waiting[0].contains("Mainframe") and waiting[1].contains("Changes")
    press(app, "{down.repeat(5)}a", "Mainframe: “ROY ANA” → “ROY, ANA”")
    press(app, "as", "Saved as")
    expect files().size == 2 and files()[0] == first
    expect listed(app, "roy, ana") == ["Ana Roy"]
    press(app, "\r", "Mainframe: ROY, ANA")
    press(app, "c\r\r4s", "Nothing has changed.")
  })
}

const refusal = "Not saved: this record has already been corrected."

test "a second terminal's correction is refused, and keeps its form" with scenarios {
  with_branch(() => {
    (first, second) = (start(), start())
    save_ana(first)
    review_correction(first, "Ana Paz")
    review_correction(second, "Ana Roy")
    form = screen(second).lines()[..12].join("\n")
    press(first, "s", "Saved as")
    press(second, "s", refusal)
    expect screen(second).starts_with(form) and form.contains("Ana Roy")
    for app in [first, second] {
      expect listed(app, "") == ["Ana Paz"] and listed(app, "roy").is_empty()
    }
  })
}

test "if two terminals save a correction at once, just one is saved" with scenarios {
  with_branch(() => {
    apps = [start(), start()]
    names = ["Ana Paz", each("Ana Roy", "Ana Paz")]
    save_ana(apps[0])
    for at, app in apps { review_correction(app, names[at]) }

    // A terminal that's paused for seconds rightly makes the other say that saving failed.
    sim.set_max_delay(200ms)
    simulate(only: [], () => {
      for app in apps { app.type_text("s") }
      for app in apps {
        expect becomes_true(1m, () => ["Saved as", refusal].any(text => screen(app).contains(text)))
      }
    })

    winner = apps.find_where(app => screen(app).contains("Saved as")) else panic("neither saved")
    expect screen(apps[1 - winner]).contains(refusal)
    expect saved_names() == ["Ana García", names[winner]]
  })
}

test "whatever fails, the old record is current or the whole correction is" with scenarios {
  set_time_limit(120s)
  with_branch(() => {
    app = start()
    save_ana(app)
    first = files()[0]
    review_correction(app, "Ana Paz")
    simulate(() => {
      app.type_text("s")
      _ = becomes_true(1m, () => app.exit_code() is not none or screen(app).contains("Sav"))
    })

    // After a failure or a panic, the same save is no conflict.
    if app.exit_code() is none and not screen(app).contains("Saved as") {
      press(app, "s", "Saved as")
    }

    current = listed(start(), "")
    expect files()[0] == first
    if screen(app).contains("Saved as") or files().size > 1 {
      expect current == ["Ana Paz"] and saved_names() == ["Ana García", "Ana Paz"]
    } else {
      expect app.exit_code() is not none and current == ["Ana García"]
    }
  })
}

test "damage makes no record current again, and hides none" with scenarios {
  with_branch(() => {
    app = start()
    save_ana(app)
    correct(app, "Ana Paz")
    damaged = each(0, 1)
    path = files()[damaged].0
    main_host().edit_disk(disk => disk.files[path] = copy "\{".bytes)
    if damaged == 1 {
      expect listed(app, "") == ["This record can't be read", "(replaced) Ana García"]
      press(app, "{down}\r", "Card: ANA GARCIA")
      press(app, "c", "can't be corrected")
    } else {
      expect listed(app, "") == ["This record can't be read", "Ana Paz"]
      press(app, down, "Saved records")
      start_correction(app, "Ana Roy")
      press(app, "aaaaaas", "Saved as")
      expect listed(app, "") == ["This record can't be read", "Ana Roy"]
    }
  })
}

// Older records

// It was saved before parts had `cuts`.
const older_record: [u8] = embed "../test/samples/record_without_cuts.json"

// It was saved when an invisible mark could be a part, and the form could cut III to I.
const record_with_blank_part: [u8] = embed "../test/samples/record_with_blank_part.json"

// It was saved before the places of splits inside a word were kept.
const record_without_seams: [u8] = embed "../test/samples/record_without_seams.json"

// It was saved when splits were numbered from 1, and not by their places.
const record_with_counted_splits: [u8] = embed "../test/samples/record_with_counted_splits.json"

test "an older record opens with the versions that were accepted then" with scenarios {
  with_branch(() => {
    write_file("data/records/older.json", older_record)
    app = start()
    press(app, f6, "Ana García-López")
    press(app, "\r", "Card: ANA GARCIA -LOPEZ")
    expect read_file("data/records/older.json") == older_record.utf8()
  })
}

test "an older record keeps its blank part and its suffix's initial" with scenarios {
  with_branch(() => {
    write_file("data/records/older.json", record_with_blank_part)
    app = start()
    press(app, f6, "Wood III")
    press(app, "\r", "Older system: WOOD CHRISTOPHER I ")
    expect screen(app).contains("4. III: title or suffix")
    expect read_file("data/records/older.json") == record_with_blank_part.utf8()
  })
}

test "an older record that reads as it would today has nothing to correct" with scenarios {
  with_branch(() => {
    write_file("data/records/older.json", each(record_without_seams, record_with_counted_splits))
    app = start()
    press(app, "{f6}\rc\r\r4", "5 of 6 accepted")
    press(app, "s", "Nothing has changed.")
  })
}

test "correcting an older record shows what today's rules change in it" with scenarios {
  with_branch(() => {
    (contents, part, version) = each(
      (older_record, "Part 3 removed: “-López”", "“ANA GARCIA -LOPEZ” → “ANA GARCIA-LOPEZ”"),
      (record_with_blank_part, "Part 2 removed", "“WOOD CHRISTOPHER I” → “WOOD CHRISTOPHER”"),
    )
    write_file("data/records/older.json", contents)
    app = start()
    press(app, "{f6}\rc\r\r4", "0 of 6 accepted")
    press(app, "aaaaa", part)
    press(app, "", version)
    press(app, "as", "Saved as older+1")
    expect read_file("data/records/older.json") == contents.utf8()
  })
}

// The texts of the versions of the one correction that has been saved.
fn corrected_versions() -> List<Text> {
  text = read_file("data/records/older+1.json") else panic("there's no correction")
  json.decode_saved<Saved>(text).record.versions.map(version => version.text)
}

test "a split word keeps its spacing and its spellings, even in an older record" with scenarios {
  with_branch(() => {
    app = start()
    if each(false, true) {
      write_file("data/records/older.json", record_without_seams)
    } else {
      press(app, "王秀英 Amy\r\rx\roWang\r{down}oXiuying\r4aaaaas", "Saved as")
      (path, contents) = files()[0]
      main_host().edit_disk(disk => { _ = disk.files.swap_remove(path) })
      write_file("data/records/older.json", contents)
    }

    correct(app, "王秀英 Aimee")
    expect corrected_versions()
      == ["王秀英 Aimee", "Wang Xiuying Aimee", "WANG XIUYING AIMEE", "WANG XIUYING AIMEE"]
  })
}
