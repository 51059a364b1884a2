"""A reader with a mouse, a pen, a finger and keys, in a browser that may have no scroll anchoring."""
import contextlib
import json
import time

PHONE, DESKTOP = (390, 800), (1280, 800)

HELPERS = """
  const frames = async count => { while (count-- > 0) await new Promise(requestAnimationFrame) }
  const controls = () => [...document.querySelectorAll("#score :is(button, label, [role=slider])")]
  const labelOf = control => control.ariaLabel ?? control.textContent.trim()
  const find = target => controls().find(it => labelOf(it) == target) ?? document.querySelector(target)
  const enabledIn = area => controls().filter(it => it.closest(area) && !it.disabled).map(labelOf)
  const box = target => find(target).getBoundingClientRect()
  const middle = target => {
    const { x, y, width, height } = box(target)
    return [x + width / 2, y + height / 2]
  }

  // The page scrolls by whole pixels, so any fraction is made up with padding above the essay.
  const bringTo = async (target, y, side) => {
    const distance = () => (side == "middle" ? middle(target)[1] : box(target)[side]) - y
    document.body.style.paddingTop = 0
    document.body.style.paddingTop = `${Math.ceil(distance()) - distance()}px`
    scrollBy(0, Math.round(distance()))
    await frames(2)
  }

  // Waits for the page to get there, which on a busy machine can be well after the wheel turns.
  const scrolledTo = async y => { for (let i = 0; i < 300 && scrollY != y; i++) await frames(1) }

  // Notes how far a thing's top or bottom edge gets from where it is now, in any frame.
  let watched, furthest
  const watch = target => {
    watched = { target, start: box(target) }
    furthest = 0
  }
  requestAnimationFrame(function look() {
    requestAnimationFrame(look)
    if (!watched) return
    const { start, target } = watched, now = box(target)
    furthest = Math.max(furthest, Math.abs(now.top - start.top), Math.abs(now.bottom - start.bottom))
  })
"""

NO_ANCHORING = """
  const noAnchoring = new CSSStyleSheet()
  noAnchoring.replaceSync("* { overflow-anchor: none }")
  document.adoptedStyleSheets.push(noAnchoring)
"""


class Reader:
    """A target is the label of one of the score's controls, or else a selector."""

    def __init__(self, page, size, has_anchoring):
        self.page, self.size, self.has_anchoring = page, size, has_anchoring

    def ask(self, helper, *arguments):
        return self.page.evaluate(f"({helper})(...{json.dumps(arguments)})")

    def resize(self, size):
        self.size = width, height = size
        self.page.call(
            "Emulation.setDeviceMetricsOverride",
            width=width, height=height, deviceScaleFactor=1, mobile=False,
        )

    def use_a_touch_screen(self, has_one):
        """A touch screen has larger buttons, and a mouse has a scroll bar."""
        self.page.call("Emulation.setTouchEmulationEnabled", enabled=has_one)
        self.page.call("Emulation.setScrollbarsHidden", hidden=has_one)

    def edge(self, target, side):
        return self.ask("(it, side) => box(it)[side]", target, side)

    def scroll_y(self):
        return self.ask("() => scrollY")

    def scroll_to(self, target, y=400, side="middle"):
        """Brings the target's top, middle or bottom to `y`, unless it sticks to the window first."""
        self.ask("bringTo", target, y, side)

    def mouse(self, kind, x, y, **more):
        self.page.call("Input.dispatchMouseEvent", type=kind, x=x, y=y, **more)

    def click(self, target):
        self.click_at(*self.ask("middle", target))

    def click_at(self, x, y):
        for kind in "mousePressed", "mouseReleased":
            self.mouse(kind, x, y, button="left", clickCount=1)
        self.ask("frames", 2)

    def find_and_click(self, *targets):
        for target in targets:
            self.scroll_to(target)
            self.click(target)

    def press(self, keys):
        modifiers = 2 * ("Ctrl+" in keys) + 8 * ("Shift+" in keys)
        key = keys.split("+")[-1]
        for kind in "keyDown", "keyUp":
            self.page.call("Input.dispatchKeyEvent", type=kind, key=key, modifiers=modifiers)

    def touch(self, kind, *points):
        self.page.call("Input.dispatchTouchEvent", type=kind, touchPoints=points)

    def tap(self, target):
        x, y = self.ask("middle", target)
        self.touch("touchStart", {"x": x, "y": y})
        self.touch("touchEnd")
        self.ask("frames", 2)

    def swipe(self, target, up, right):
        x, y = self.ask("middle", target)
        self.touch("touchStart", {"x": x, "y": y})
        for step in range(1, 9):
            self.touch("touchMove", {"x": x + right * step / 8, "y": y - up * step / 8})

        # Without a pause it would be a flick, and the page would go on scrolling.
        time.sleep(0.2)
        self.touch("touchEnd")
        self.ask("frames", 3)

    @contextlib.contextmanager
    def dragging(self, x, y, to_y, pointer="mouse", button="left"):
        if pointer == "finger":
            self.touch("touchStart", {"x": x, "y": y})
            self.touch("touchMove", {"x": x, "y": to_y})
            yield
            self.touch("touchEnd")
        else:
            held = {"pointerType": pointer, "button": button}
            self.mouse("mousePressed", x, y, clickCount=1, **held)
            self.mouse("mouseMoved", x, to_y, **held)
            yield
            self.mouse("mouseReleased", x, to_y, clickCount=1, **held)

    def watch(self, target):
        self.ask("watch", target)

    def expect_still(self, when):
        moved = self.ask("async () => { await frames(3); return furthest }")
        assert moved <= 2, f"{self.ask('() => watched.target')} moved {moved:.0f} px {when}"

    def pitch(self, note):
        return self.ask("it => find(it).ariaValueText", note)

    def warnings(self):
        selector = "#score .range-warning"
        return self.ask("it => [...document.querySelectorAll(it)].map(p => p.textContent)", selector)


@contextlib.contextmanager
def new_reader(browser, size, has_anchoring):
    with browser.new_page(HELPERS + ("" if has_anchoring else NO_ANCHORING)) as page:
        reader = Reader(page, size, has_anchoring)
        reader.resize(size)
        reader.ask("async () => { while (!find('#score')) await frames(1); await frames(2) }")
        yield reader
