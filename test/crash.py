#!/usr/bin/env -S python3 -B
"""Stars outlast a browser that's killed a second after their stick is served and eaten."""
import time
from chromium import Browser, site_and_profile

LOST_TEXTS_AND_A_SLOW_DISK = """
    localStorage.clear()
    const disk = Promise.withResolvers(), open = indexedDB.open.bind(indexedDB)
    window.wake_disk = disk.resolve
    indexedDB.open = (...args) => {
      const request = open(...args)
      request.addEventListener("success", event => {
        event.stopImmediatePropagation()
        disk.promise.then(() => request.dispatchEvent(new Event("success")))
      }, { once: true })
      return request
    }
"""

with site_and_profile() as (url, profile):
    with Browser(url, profile) as game:
        def dip_unless_warm():
            game.hold_space("warm" not in game.texts(".zone")[0])
            return "Serve it" in game.texts(".ticket button")

        game.wait_for("a First Taste", dip_unless_warm, seconds=180)
        game.hold_space(False)
        for label in ["Serve it", "Next order", "First Taste", "Eat it", "Orders"]:
            game.click(label)
        game.wait_for("the book", lambda: game.texts(".book h2"))
        book = game.texts(".book h2")
        assert book != ["Order book 0 of 24 stars"], book
        time.sleep(1)

    with Browser(url, profile) as game:
        game.click("Orders")
        game.wait_for(book, lambda: game.texts(".book h2") == book, seconds=20)
        game.wait_for("Hoarfrost", lambda: game.texts(".ticket h2") == ["Hoarfrost"], seconds=20)
        game.wait_for("an empty shelf", lambda: game.texts(".jar") == [], seconds=20)

        # On a slow disk the player can get going before the stars are back, and then keeps that job.
        def dip():
            game.hold_space(True)
            game.wait_for("a dip", lambda: "Shelve it unfinished" in game.texts(".ticket :enabled"))
            game.hold_space(False)

        def choose(label):
            game.click("Orders")
            game.click(label)

        game.call("Page.enable")
        game.call("Page.addScriptToEvaluateOnNewDocument", source=LOST_TEXTS_AND_A_SLOW_DISK)
        for start, title in [
            (lambda: None, "Hoarfrost"),
            (lambda: choose("First TasteLittle Wren★★★"), "First Taste"),
            (lambda: choose("Lime"), "Lime special"),
            (dip, "First Taste"),
        ]:
            game.open_game()
            assert game.texts(".ticket h2") == ["First Taste"]
            start()
            game.run("wake_disk()")
            game.click("Orders")
            game.wait_for(book, lambda: game.texts(".book h2") == book)
            time.sleep(0.5)
            game.wait_for(title, lambda: game.texts(".ticket h2") == [title], seconds=20)
        assert "Shelve it unfinished" in game.texts(".ticket :enabled")
