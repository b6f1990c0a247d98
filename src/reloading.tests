// Tests of the whole server as its file changes.
import file_details
import io
import tasks
import server/scenarios { checkpoint, reload_config, remove_file, udp_connect_to, wait, write_file }
import ./scenes {
  Delay, block_of, complaint_about, found, found_in_blocks, lamp_answer, lamp_file, with_server,
}

with scenarios

// Both of its blocks differ from lamp_answer's, so a mix of the two would show.
const bulb_answer = "<coap://bulb/up>;rt=light;obs"

test "an edit is noticed without a signal, and changes the tag" {
  with_server(() => {
    before = block_of("rt=light", 1)
    write_file("home.links", bulb_answer)
    wait(7s)
    expect block_of("rt=light", 1).tag != before.tag
    expect found_in_blocks("rt=light") == bulb_answer
  })
}

test "a file that's invalid, empty or gone leaves the last good links in use" {
  with_server(() => {
    since = checkpoint()
    reload_config([("home.links", "{bulb_answer};title=\"")])
    expect since.was_logged("this quote is never closed")
    expect found_in_blocks("rt=light") == lamp_answer

    reload_config([("home.links", "")])
    expect found_in_blocks("rt=light") == lamp_answer

    remove_file("home.links")
    wait(7s)
    expect found_in_blocks("rt=light") == lamp_answer

    reload_config([("home.links", bulb_answer)])
    expect found_in_blocks("rt=light") == bulb_answer
  })
}

test "a file of no bytes is taken at the start, but a reload needs a blank line" {
  with_server("", () => {
    expect found("") == ""
    reload_config([("home.links", "<coap://h/a>")])
    expect found("") == "<coap://h/a>"
    reload_config([("home.links", "")])
    expect found("") == "<coap://h/a>"
    reload_config([("home.links", "\n")])
    expect found("") == ""
  })
}

test "a file that isn't UTF-8 is refused, at the start and by a reload" {
  links = concat([`<coap://h/a>;title="K`, [0xfc], `che"`])
  with_server("<coap://h/b>", () => {
    expect complaint_about(links).contains("UTF-8")
    since = checkpoint()
    reload_config([("home.links", links)])
    expect since.was_logged("UTF-8") and found("") == "<coap://h/b>"
  })
}

test "a file is refused if a link's address is commented out and its attributes aren't" {
  (links, place) = each(
    ("@base <coap://h>\n</x>;rt=temp\n#</y>\n  ;rt=light\n", "on line 4, column 3"),
    ("<coap://h/x>;rt=temp\n## <coap://h/y>\n# gone\n;rt=light\n", "on line 4, column 1"),
  )
  with_server(() => {
    since = checkpoint()
    write_file("home.links", links)
    wait(7s)
    expect found_in_blocks("rt=light") == lamp_answer
    expect since.was_logged(place) and complaint_about(links).contains(place)
  })
}

test "callers who fetch during a reload get the old answer or the new one" (delay_ms: Delay) {
  with_server(() => {
    for i in 0..3 { udp_connect_to("caller-{i}", scenarios.port) }
    (answers, _) = simulate(
      only: [],
      () => tasks.all(
        () => tasks.map_index(3, i => found_in_blocks("rt=light", "caller-{i}")),
        () => {
          _ = tasks.sleep(Duration.from_ms(delay_ms))
          reload_config([("home.links", bulb_answer)])
        },
      ),
    )
    expect answers.all(answer => answer == lamp_answer or answer == bulb_answer)
  })
}

// ## Edits that may keep the file's size and date

// All but the last are as long as lamp_file.
table Version | text: Str                            | answer: Str? {
  lamp        | lamp_file                            | lamp_answer
  bulb        | "@base <coap://bulb> </up>;rt=light" | "<coap://bulb/up>;rt=light"
  invalid     | "@base <coap://bulb> </up ;rt=light" | none
  empty       | ""                                   | none
}

table Pause  | time: Duration {
  moment     | 300ms
  one_check  | 2s
  two_checks | 4s
  promised   | 10s
  long       | 70s
}

data Edit { version: Version, keeps_date: Bool, pause: Pause, ends_with_sighup: Bool = false }
type Edits = List<Edit> where it.size <= 6

fn Edit.make(self) {
  before = scenarios.main_host().run_function(() => io.stat("home.links")) else panic("it's there")
  write_file("home.links", @version.text)
  if @keeps_date {
    scenarios.main_host().run_function(() => {
      file_details.set_times("home.links", before.modified, before.modified)
    })
  }

  wait(@pause.time)
}

fn check_edits(edits: [Edit]) {
  with_server(() => {
    // A file that wasn't left for ten seconds may or may not have been loaded.
    var possible: List<Text> = [lamp_answer]
    for step in edits {
      step.make()
      if step.version.answer is some(answer) {
        if step.pause.time >= 10s { possible.clear() }
        possible.push(answer)
      }

      expect possible.has(found(""))
      if step.version.answer is not none and step.pause.time >= 10s {
        since = checkpoint()
        wait(20s)
        expect not since.was_logged("reload")
      }

      if step.ends_with_sighup {
        reload_config([])
        expect possible.has(found(""))
      }
    }
  })
}

test "after any edits, a valid file is in use within ten seconds, and then adds nothing to the log" (
  edits: Edits,
) {
  check_edits(edits)
}

test "an invalid file isn't retried once it's mended, even if that keeps its size and date" {
  check_edits([
    Edit { version: :invalid, keeps_date: false, pause: :promised },
    Edit { version: :invalid, keeps_date: true, pause: :promised },
    Edit { version: each(Version.lamp, Version.bulb), keeps_date: true, pause: :promised },
  ])
}

test "an invalid file is logged, even if it has the old one's size and date" {
  with_server(() => {
    wait(3s)
    since = checkpoint()
    Edit { version: :invalid, keeps_date: true, pause: :promised }.make()
    expect since.was_logged("expected `>`") and found("") == lamp_answer
  })
}

test "a file that's emptied just as a change is caught up with isn't loaded" {
  seconds = each(0..10)
  with_server(() => {
    wait(3s)
    Edit { version: :bulb, keeps_date: true, pause: :moment }.make()
    wait(Duration.from_seconds(seconds))
    write_file("home.links", "")
    wait(10s)
    reload_config([])
    expect [lamp_answer, Version.bulb.answer else ""].has(found(""))
  })
}
