#!/usr/bin/env -S python3 -B
"""Stars outlast a browser that's killed a second after their stick is served and eaten."""
import time
from chromium import Browser, site_and_profile

with site_and_profile() as (url, profile):
    with Browser(url, profile) as game:
        def dip_unless_warm():
            game.hold_space("warm" not in game.texts(".zone")[0])
            return "Serve it" in game.texts(".ticket button")

        game.wait_for("a First Taste", dip_unless_warm, seconds=180)
        game.hold_space(False)
        for label in ["Serve it", "Next order", "First Taste", "Eat it", "Orders"]:
            game.click(label)
        game.wait_for("the book", lambda: game.texts(".book h2"))
        book = game.texts(".book h2")
        assert book != ["Order book 0 of 24 stars"], book
        time.sleep(1)

    with Browser(url, profile) as game:
        game.click("Orders")
        game.wait_for(book, lambda: game.texts(".book h2") == book, seconds=20)
        game.wait_for("Hoarfrost", lambda: game.texts(".ticket h2") == ["Hoarfrost"], seconds=20)
        game.wait_for("an empty shelf", lambda: game.texts(".jar") == [], seconds=20)
