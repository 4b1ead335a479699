#!/usr/bin/env python3
"""Four links that are opened at the same moment each show their valley, and all are kept."""
from chromium import SMALL, open_browser

LINKS = {
    "A": (f"valley={SMALL}&sun=n", "Par 8"),
    "B": (f"valley={SMALL}&sun=se", "Par 6"),
    "C": ("valley=xtoo-ooooh-soboo-ooooo-xtoo&sun=n", "Par 7"),
    "D": ("valley=sh&sun=n", "Par 1"),
}

with open_browser() as browser:
    for attempt in range(20):
        with browser.profile() as open_tab:
            tabs = {name: open_tab(320, 256) for name in LINKS}
            for name, tab in tabs.items():
                tab.start_visit(f"{LINKS[name][0]}&name={name}")
            for tab in tabs.values():
                tab.wait_for_valley()

            tabs["last"] = open_tab(320, 256)
            tabs["last"].visit()
            cards = sorted(tabs["last"].my_valleys())
            assert cards == [f"{name} {par}" for name, (_, par) in LINKS.items()], (attempt, cards)
            for name, (_, par) in LINKS.items():
                shown = tabs[name].texts(".briefing h2, .figures div:nth-child(2)")
                assert shown == [name, par.upper()], (attempt, name, shown)
