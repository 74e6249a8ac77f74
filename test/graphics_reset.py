#!/usr/bin/env -S python3 -B
"""The pictures come back by themselves when the browser restarts its graphics process."""
from chromium import Browser, site_and_profile

# Only a canvas that's drawn by a GPU is lost, so this one is made in software.
GPU = ["--use-angle=swiftshader", "--enable-unsafe-swiftshader", "--ignore-gpu-blocklist"]


def inked(game, selector):
    """The share of each canvas that's painted. This reads a copy, since reading one takes it off the GPU."""
    return game.run(f"""[...document.querySelectorAll({selector!r})].map(canvas => {{
      const pen = new OffscreenCanvas(64, 64).getContext("2d", {{ willReadFrequently: true }})
      pen.drawImage(canvas, 0, 0, 64, 64)
      return pen.getImageData(0, 0, 64, 64).data.filter((byte, i) => i % 4 == 3 && byte).length / 4096
    }})""")


def dip(game):
    game.wait_for("syrup that won't melt the string bare", lambda: "warm" not in game.texts(".zone")[0])
    bare = game.texts(".ledger .on-string dd")
    game.hold_space(True)
    game.wait_for("a dip", lambda: game.texts(".ledger .on-string dd") != bare)
    game.hold_space(False)
    game.wait_for("a lift", lambda: "over" in game.run("document.querySelector('.stage').ariaLabel"))


def reset_graphics(game):
    game.run("""window.is_pot_back = false
      document.querySelector(".stage").oncontextrestored = () => { is_pot_back = true }""")
    game.call("Browser.crashGpuProcess")
    game.wait_for("the pot to come back", lambda: game.run("is_pot_back"))


with site_and_profile() as (url, profile), Browser(url, profile, *GPU) as game:
    for _ in range(3):
        dip(game)
        game.click("Shelve it unfinished")
        game.click("Back to the stove")
    game.click("Orders")
    game.click("Market day")
    dip(game)

    day, stills = ".stall h2, .ledger .on-string dd", ".jar canvas, .room"
    before = (game.texts(day), inked(game, stills))
    assert len(before[1]) == 4 and min(before[1]) > 0.1, before
    reset_graphics(game)

    # The browser may go on without its GPU, which smooths edges a little differently.
    def is_as_before():
        return all(abs(now - then) < 0.02 for now, then in zip(inked(game, stills), before[1], strict=True))

    game.wait_for("the jars and the wall", is_as_before, seconds=20)
    assert game.texts(day) == before[0]

    # This has every kind of canvas at once, and a second reset.
    game.click("Orders")
    game.click("First TasteLittle Wren★★★")
    game.click("End the day")
    game.click("Honey special")
    game.wait_for("the stick", lambda: game.texts("dialog canvas") and min(inked(game, "canvas")) > 0.05)
    reset_graphics(game)
    game.wait_for("every picture", lambda: min(inked(game, "canvas")) > 0.05, seconds=20)
