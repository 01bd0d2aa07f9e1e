// These tests run the real main on a simulated machine.
import server/scenarios { CommandResult, run_command, write_file }
import ./drawing { draw, filled_page }
import ./geometry { rect }
import ./png/writing { write_png }

// A black bar on white paper, with a stroke of the given level inside it, at `x`.
fn page_file(level: u8, x: Int = 30) -> List<u8> {
  var page = filled_page(100, 60, [(:gray, 255)])
  draw(edit page.planes[0], rect(20, 20, 50, 12), 0)
  draw(edit page.planes[0], rect(x, 22, 2, 8), level)
  write_png(page, Map())
}

fn with_tool(scene: fn()) {
  scenarios.run(main, autostart: false, () => {
    write_file("solid.png", page_file(0))
    write_file("faint.png", page_file(1))
    write_file("solid.txt", "hide 20 20 50 12 solid.png\n")
    write_file("both.txt", "# Jane Doe\nhide 20 20 50 12 solid.png\nhide 20 20 50 12 faint.png\n")
    scene()
  })
}

fn refusal(message: Str) -> CommandResult {
  CommandResult { exit_code: 2, stderr: "blackout: {message}\n" }
}

test "check passes a solid cover, and not one that's a single level off" with scenarios {
  with_tool(() => {
    expect run_command("check solid.png -a solid.txt") == CommandResult {
      stdout: """
        solid.png: 1 cover, 0 doubtful
          1. at 20 20 50 12, listed on line 1: safe
        Nothing doubtful was found.

        """,
    }

    expect run_command("check solid.png faint.png -a both.txt") == CommandResult {
      exit_code: 1,
      stdout: """
        solid.png: 1 cover, 0 doubtful
          1. at 20 20 50 12, listed on line 2: safe
        faint.png: 1 cover, 1 doubtful
          1. at 20 20 50 12, listed on line 3: DOUBTFUL: gray varies by 1/255
        Not safe to publish: 1 of 2 pages.

        """,
    }
  })
}

test "check doesn't pass a file with bytes after its end" with scenarios {
  with_tool(() => {
    write_file("solid.png", concat([page_file(0), "the uncropped page"]))
    result = run_command("check solid.png")
    expect result.exit_code == 1 and result.stdout.contains("DOUBTFUL: the file holds extra data")
  })
}

test "mistakes in the input are refused" with scenarios {
  with_tool(() => {
    write_file("wide.txt", "hide 20 20 81 12 solid.png")
    expect run_command("check solid.png -a wide.txt")
      == refusal("line 1 of the areas: the area doesn't fit on its page")
    expect run_command("check solid.png -a both.txt")
      == refusal("line 3 of the areas: its page isn't one of those that were given")
    expect run_command("check solid.png ./solid.png") == refusal("two pages are named solid.png")
    expect run_command("check both.txt")
      == refusal("both.txt: it isn't a PNG file, so convert it to one first")
    expect run_command("check x.png") == refusal("\"x.png\": no such file or folder")
    expect run_command("check").exit_code == 2
  })
}
