#!/usr/bin/env python3
"""If the worker's script can't be loaded, the page finds a par and a hint by itself."""
from chromium import SMALL, QuietHandler, open_browser

refused = []


class NoWorkerHandler(QuietHandler):
    def do_GET(self):
        if self.headers["Sec-Fetch-Dest"] == "worker":
            refused.append(self.path)
            self.send_error(404)
        else:
            super().do_GET()


with open_browser(NoWorkerHandler) as browser, browser.profile() as open_tab:
    tab = open_tab()
    tab.visit(f"valley={SMALL}&sun=n&name=A")
    shown = tab.texts(".briefing h2, .figures div:nth-child(2)")
    assert shown == ["A", "PAR 8"], shown
    tab.press("h", "KeyH")
    tab.wait_until(lambda: tab.texts(".report") == ["Go east. The hut is 8 moves away."])
    assert refused, "the page never asked for a worker's script"
