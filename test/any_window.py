#!/usr/bin/env python3
"""In any window from 320 by 256 up, every control is whole, readable and pressable."""
import random

from chromium import SMALL, open_browser

FIND_FAULTS = """(() => {
  const faults = [], all = selector => [...document.querySelectorAll(selector)]
  const dialog = all("dialog[open]").at(-1)
  for (const box of all("html, dialog[open], dialog[open] > *, .game > *")) {
    if (box.scrollWidth > box.clientWidth + 1) faults.push(`${box.className} is too narrow`)
  }
  const controls = "button, label, form input, [role=gridcell]"
  for (const control of (dialog ?? document).querySelectorAll(controls)) {
    const name = control.ariaLabel ?? control.innerText
    control.scrollIntoView({ block: "center" })
    const { left, right, top, bottom, width, height } = control.getBoundingClientRect()
    const [x, y] = [left + width / 2, top + height / 2]
    const points = [[x, y], [left + 2, y], [right - 2, y], [x, top + 2], [x, bottom - 2]]
    if (!points.every(point => control.contains(document.elementFromPoint(...point)))) {
      faults.push(`${name} is covered or cut off`)
    }
    if (Math.min(width, height) < 20) faults.push(`${name} is too small`)
    const words = document.createRange()
    words.selectNodeContents(control)
    if (words.getBoundingClientRect().width > width + 1) faults.push(`${name} spills out`)
  }
  const [card, picture] = [".arrival", "canvas"].map(it => all(it)[0]?.getBoundingClientRect())
  if (card && card.right > picture.left && card.top < picture.bottom) {
    faults.push("the card covers the picture")
  }
  return faults
})()"""

dice = random.Random(1)
NAMED = [(320, 256), (390, 380), (427, 267), (568, 320), (390, 800), (740, 360), (1280, 800)]
LOW = [(width, 256) for width in range(360, 820, 45)]
DRAWN = [(dice.randint(320, 900), dice.randint(256, 700)) for _ in range(20)]


def check(tab, screen, sizes):
    for size in sizes:
        tab.resize(*size)
        tab.wait_until(lambda: tab.run("[innerWidth, innerHeight]") == list(size))
        tab.run("document.getAnimations().forEach(it => it.cancel())")
        faults = tab.run(FIND_FAULTS)
        assert not faults, (screen, size, faults)


with open_browser() as browser:
    for font, sizes in [(24, [(740, 360)]), (16, NAMED + LOW + DRAWN)]:
        with browser.profile() as open_tab:
            tab = open_tab(font=font)
            tab.visit()
            tab.drive("enew")
            tab.click("Hint")
            check(tab, "a dead end", sizes)
            tab.click("How to play")
            check(tab, "the rules", sizes)
            tab.visit(f"valley={SMALL}&sun=n&name={'W' * 30}")
            tab.drive("ensneees")
            check(tab, "the hut", sizes)
            tab.click("Play again")
            tab.drive("e")
            tab.click("Valleys")
            check(tab, "the list", sizes)
            tab.click("Delete")
            check(tab, "Delete's question", sizes)
            tab.click("Cancel")
            tab.click("Make a valley")
            tab.click("Copy open valley")
            tab.wait_until(lambda: tab.texts(".verdict") == ["Par 8"])
            check(tab, "the maker", sizes)
