// Which starts are refused, and what they leave behind.
import io
import server/scenarios {
  listen_at, main_host, send_sigterm, start_command, write_bytes, write_file,
}
import ./scenes { announcer_port, send_as, with_server }

with scenarios

test "a mistyped data folder stops the start, and withdraws nothing" {
  with_server(() => {
    expect send_as("acme", "ids", "REQUEST 192.0.2.7") == "OK 1"
    send_sigterm()
    listen_at("announcer", announcer_port)
    server = start_command(scenes.flags.replace("--data=data", "--data=dat"))
    expect write_bytes("announcer", "", 1s).bytes() == ""
    expect server.exit_code() == 2
  })
}

// Every file with its contents, and every folder.
fn disk_contents() -> (Map<Text, List<u8>>, List<Text>) {
  main_host().edit_disk(disk => (disk.files, disk.folders.keys().sorted()))
}

// Tries twice, as a service manager would. Something has to be listening as the announcer.
fn check_refused(folder: Str, more_flags: Str = "") {
  before = disk_contents()
  for _ in 0..2 {
    server = start_command(scenes.flags.replace("--data=data", "--data={folder} {more_flags}"))
    sent = write_bytes("announcer", "", 1s)
    expect sent.bytes() == "" and not sent.is_closed()
    expect server.exit_code() == 2
    expect server.stderr().contains(folder) and server.stderr().contains("--new")
    expect disk_contents() == before
  }
}

// The ways in which a folder can have no saved state.
type Blank = missing | missing_parent | empty | other_files | emptied_files

// Returns the folder's name.
fn make_blank(blank: Blank) -> Text {
  match blank {
    :missing => {}
    :missing_parent => return "unmounted/blank"
    :empty => main_host().run_function(() => io.make_folders("blank"))
    :other_files => write_file("blank/lost+found/1", "not the server's")
    :emptied_files => for name in main_host().run_function(() => io.list_names("data")) {
      write_file("blank/{name}", "")
    }
  }

  "blank"
}

test "no folder without saved state is started on, or changed" {
  with_server(() => {
    send_sigterm()
    listen_at("announcer", announcer_port)
    check_refused(make_blank(each(Blank.all)))
  })
}
