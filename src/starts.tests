// Which starts are refused, and what they leave behind.
import io
import server/scenarios {
  checkpoint, close, listen_at, main_host, power_loss, send_sigterm, start, start_command, wait,
  write_bytes, write_file,
}
import ./scenes {
  Stop, announcer_port, route_lines, send, send_as, start_with, stop_by, with_server,
  with_wide_block,
}

with scenarios

fn flags_for(folder: Str, more_flags: Str = "") -> Text {
  scenes.flags.replace("--data=data", "--data={folder} {more_flags}")
}

test "a mistyped data folder stops the start, and withdraws nothing" {
  with_server(() => {
    expect send_as("acme", "ids", "REQUEST 192.0.2.7") == "OK 1"
    send_sigterm()
    listen_at("announcer", announcer_port)
    server = start_command(flags_for("dat"))
    expect write_bytes("announcer", "", 1s).bytes() == ""
    expect server.exit_code() == 2
  })
}

// Every file with its contents, and every folder.
fn disk_contents() -> (Map<Text, List<u8>>, List<Text>) {
  main_host().edit_disk(disk => (disk.files, disk.folders.keys().sorted()))
}

// Nothing connects to the announcer for a second.
fn check_announcer_unreached() {
  sent = write_bytes("announcer", "", 1s)
  expect sent.bytes() == "" and not sent.is_closed()
}

// Tries twice, as a service manager would. Something has to be listening as the announcer.
fn check_refused(folder: Str, more_flags: Str = "") {
  before = disk_contents()
  for _ in 0..2 {
    server = start_command(flags_for(folder, more_flags))
    check_announcer_unreached()
    expect server.exit_code() == 2
    expect server.stderr().contains(folder) and server.stderr().contains("--new")
    expect disk_contents() == before
  }
}

// The ways in which a folder can have no saved state.
type Blank = missing | missing_parent | empty | other_files | emptied_files

// Returns the folder's name.
fn make_blank(blank: Blank) -> Text {
  match blank {
    :missing => {}
    :missing_parent => return "unmounted/blank"
    :empty => main_host().run_function(() => io.make_folders("blank"))
    :other_files => write_file("blank/lost+found/1", "not the server's")
    :emptied_files => for name in main_host().run_function(() => io.list_names("data")) {
      write_file("blank/{name}", "")
    }
  }

  "blank"
}

test "no folder without saved state is started on, or changed" {
  with_server(() => {
    send_sigterm()
    listen_at("announcer", announcer_port)
    check_refused(make_blank(each(Blank.all)))
  })
}

fn start_in(folder: Str, more_flags: Str = "") { start_with(flags_for(folder, more_flags)) }

// Starts without --new, and returns the first batch that the announcer is sent.
fn first_batch(folder: Str) -> Text {
  close("announcer")
  listen_at("announcer", announcer_port)
  start_in(folder)
  write_bytes("announcer", "", 1s).bytes().utf8_lossy()
}

test "--new starts a folder once, however soon and in whatever way that server stops" {
  with_server(() => {
    send_sigterm()
    has_blocks = each(true, false)
    if not has_blocks { write_file("blocks.json", `{}`) }
    folder = make_blank(each(Blank.all))
    start_in(folder, "--new")

    has_request = has_blocks and each(true, false)
    if has_request { expect send_as("acme", "ids", "REQUEST 192.0.2.7") == "OK 1" }
    stop_by(each(Stop.all))

    listen_at("announcer", announcer_port)
    check_refused(folder, "--new")
    expect first_batch(folder)
      == "FULL\n{if has_request { "ANNOUNCE 192.0.2.7\n" } else { "" }}END\n"
  })
}

test "whatever fails in a first start, just one of the two kinds of start works afterward" {
  with_server(() => {
    send_sigterm()
    command = flags_for("first")
    simulate(() => {
      _ = start_command("{command} --new")
      wait(1s)
    })

    power_loss()
    plain = start_command(command)
    wait(1s)
    if plain.exit_code() is not none { start_in("first", "--new") }
    power_loss()
    listen_at("announcer", announcer_port)
    check_refused("first", "--new")
    expect first_batch("first") == "FULL\nEND\n"
  })
}

fn start_on_taken_port(all_flags: Str) {
  listen_at("squatter", scenarios.port)
  listen_at("announcer", announcer_port)
  server = start_command(all_flags)
  check_announcer_unreached()
  expect server.exit_code() == 1 and server.stderr().contains("already in use")
  close("squatter")
}

test "a first start that finds its port taken has used up --new" {
  with_server(() => {
    send_sigterm()
    start_on_taken_port(flags_for("first", "--new"))
    check_refused("first", "--new")
    expect first_batch("first") == "FULL\nEND\n"
  })
}

test "a start that leaves a customer's blocks out releases its requests, even if it can't listen" {
  with_wide_block(() => {
    expect send("ids", "REQUEST 10.0.0.7") == "OK 1"
    expect send_as("bolt", "ids", "REQUEST 198.51.100.1") == "OK 1"
    send_sigterm()
    write_file("blocks.json", `{"acme": ["10.0.0.0/12"]}`)
    start_on_taken_port(scenes.flags)

    write_file("blocks.json", scenes.wide_blocks)
    expect first_batch("data") == "FULL\nANNOUNCE 10.0.0.7\nEND\n"
    expect send_as("bolt", "ids", "LIST") == "END"
  })
}

// The server is stopped, the folder "old" has the files, and the announcer is listening.
fn with_saved_data(files: [(Str, [u8])], scene: fn()) {
  with_server(() => {
    send_sigterm()
    for (name, contents) in files { write_file("old/{name}", contents) }
    listen_at("announcer", announcer_port)
    scene()
  })
}

// Written by a server from before --new, which had no blocks and no requests.
const files_before_new_flag: [(Str, [u8])] = embed "../test/saved_data/before_new_flag/"

test "data from before there was a --new opens without it" {
  with_saved_data(files_before_new_flag, () => {
    check_refused("old", "--new")
    expect first_batch("old") == "FULL\nEND\n"
  })
}

// Written at a clean stop, by a server from before requests had ends.
const files_before_ends: [(Str, [u8])] = embed "../test/saved_data/before_ends/"

test "data from before requests had ends opens, with its requests and their time" {
  with_saved_data(files_before_ends, () => {
    check_refused("old", "--new")
    expect first_batch("old") == "FULL\nANNOUNCE 192.0.2.7\nEND\n"
    expect send_as("acme", "ids", "LIST") == "192.0.2.7 2027-01-07T15:29:32.556960Z ids,noc\nEND"

    start_in("old", "--grace 0")
    wait(3s)
    expect send_as("acme", "ids", "LIST ENDS")
      == "192.0.2.7 2027-01-07T15:29:32.556960Z ids=never,noc=never\nEND"
  })
}

// Written at a clean stop, by a server from before takeovers. A third request had ended by then.
const files_before_takeovers: [(Str, [u8])] = embed "../test/saved_data/before_takeovers/"

test "data from before takeovers opens, and its requests can be taken over" {
  with_saved_data(files_before_takeovers, () => {
    check_refused("old", "--new")
    expect first_batch("old") == "FULL\nANNOUNCE 192.0.2.7\nANNOUNCE 192.0.2.8\nEND\n"
    expect send_as("acme", "ids2", "TAKEOVER ids\nLIST ENDS").lines() == [
      "OK 2",
      "192.0.2.7 2027-01-07T17:21:35.880453Z ids2=never",
      "192.0.2.8 2027-01-07T17:21:35.880453Z ids2=2027-01-07T17:31:35.880453Z",
      "END",
    ]
  })
}

// Written at a clean stop, after a renewal, an ending and a takeover.
const files_after_takeover: [(Str, [u8])] = embed "../test/saved_data/after_takeover/"

test "data from after a takeover opens, with its ends and the numbers of its changes" {
  with_saved_data(files_after_takeover, () => {
    write_file("blocks.json", scenes.wide_blocks)
    since = checkpoint()
    start_in("old")
    expect send_as("acme", "ids2", "LIST ENDS").lines() == [
      "10.0.0.1 2027-01-07T23:17:00.450546Z ids2=never",
      "10.0.0.2 2027-01-07T23:17:00.451131Z ids2=2027-01-07T23:27:00.452578Z",
      "END",
    ]
    expect send_as("acme", "ids2", "RELEASE 10.0.0.1") == "OK 0"
    expect route_lines(since)
      == [`info: withdraw address="10.0.0.1" requester="acme/ids2" change=4`]
  })
}

test "a grace that isn't from 0 to 3600 stops the start, and changes nothing" {
  with_saved_data(files_before_ends, () => {
    before = disk_contents()
    for value in ["3601", "-1", "1.5", "5s", "soon", "99999999999999999999", ""] {
      server = start_command(flags_for("old", "--grace {value}"))
      check_announcer_unreached()
      expect server.exit_code() == 2 and server.stderr().contains("--grace")
      expect disk_contents() == before
    }

    start_in("old", "--grace 3600")
    expect send_as("acme", "ids", "REQUEST 192.0.2.7") == "OK 2"
  })
}

test "a data folder that's really a file stops the start" {
  with_server(() => {
    send_sigterm()
    listen_at("announcer", announcer_port)
    check_refused("blocks.json")
  })
}

test "saved state that's cut short anywhere is never started on as empty" {
  set_time_limit(120s)
  with_server(() => {
    expect send_as("acme", "ids", "REQUEST 192.0.2.7") == "OK 1"
    send_sigterm()
    listen_at("announcer", announcer_port)
    saved = disk_contents().0.filter((path, _) => path.starts_with("data/"))
    (path, whole) = saved.entry_list()
        .map(file => (file.key, file.value))
        .max_by(file => file.1.size)
      else panic("nothing was saved")
    for size in 0..whole.size {
      write_file(path, whole[..size])
      server = start_command(scenes.flags)
      check_announcer_unreached()
      expect server.exit_code() is some(code) and code != 0 and server.stderr().contains("data")
    }
  })
}
