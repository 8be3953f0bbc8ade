// How every command keeps to its folder.
import file_details
import io
import sim
import server/scenarios { read_file_bytes, run_command }
import ../main { all_four, printed_by, with_tool }

type Replacement = relinked | moved | deleted

// Makes the name `v` lead to the folder that was `south`.
fn replace_folder(how: Replacement) {
  if how is :deleted { io.remove_tree("v") } else { io.rename("v", "aside") }
  if how is :relinked { file_details.make_symlink("south", "v") } else { io.rename("south", "v") }
}

fn files_in(folder: Str) -> (List<u8>?, List<u8>?) {
  (read_file_bytes("{folder}/record"), read_file_bytes("{folder}/settings"))
}

test "whenever its folder is replaced, a command goes on in the one that it began with, or fails"
    with scenarios {
  with_tool(() => {
    (command, options) = each(("run", "--for 3m"), ("setup", "--starts 9"), ("clear", ""))
    how = each(Replacement.all)
    for folder in ["north", "twin"] { _ = printed_by("run {folder} --for 5m") }
    _ = printed_by("setup south --pump-depth 45")
    _ = printed_by("run south --for 5m --water-table 50")
    (north, south) = (files_in("north"), files_in("south"))
    undisturbed = run_command("{command} twin {options}")
    if how is :relinked { file_details.make_symlink("north", "v") } else { io.rename("north", "v") }

    // With this held, a command that only begins after the replacement is refused.
    _lock = io.lock("south/")
    operation = each(1..=100)
    (finished, replaced) = sim.pause_at_file_operation(
      operation,
      1m,
      () => run_command("{command} v {options}"),
      _ => replace_folder(how),
    )

    if operation == 100 { expect replaced is none }  // So no operation was left out.
    if replaced is none { return }
    (first, second) = if how is :relinked { ("north", "south") } else { ("aside", "v") }
    expect files_in(second) == south
    if finished.exit_code == 0 {
      expect finished == undisturbed
      expect how is :deleted or files_in(first) == files_in("twin")
    } else {
      expect finished.exit_code == 1 and finished.stderr != ""
      expect how is :deleted or (finished.stderr.contains("busy") and files_in(first) == north)
    }
  })
}

test "a record or settings may be a link to another file in the folder" with scenarios {
  with_tool(() => {
    for folder in ["linked", "plain"] {
      _ = printed_by("setup {folder} {all_four}")
      _ = printed_by("run {folder} --for 5m")
    }

    name = each("record", "settings")
    io.rename("linked/{name}", "linked/kept")
    file_details.make_symlink("kept", "linked/{name}")
    for command in ["show", "setup --starts 9", "run --for 5m", "clear"] {
      expect printed_by("{command} linked") == printed_by("{command} plain")
      expect read_file_bytes("linked/kept") == read_file_bytes("plain/{name}")
    }
  })
}
