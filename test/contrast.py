#!/usr/bin/env python3
"""What's drawn on the rings stands out in a high-contrast theme as it does in the usual look."""
from support.chromium import Browser, Tab, expect, place

WON = (
    "circles1/until_dawn/1/22341536371536232325161335112231471131232433431642"
    "231627361625174533364322364212455732253225144747442534343525545244313715"
    "5556273517442734432536114241542526346246362553/1590/1-10-1590/new/1697363988"
)

# The usual sky is a gradient, so no other ground gives quite the same figures.
SHARE_OF_USUAL = 0.9

# A picture is kept in the page, as each pixel's luminance. Contrast is WCAG's ratio.
HELPERS = """
window.pictures = {}
window.keep = async (name, png) => {
  const image = await createImageBitmap(new Blob([Uint8Array.from(atob(png), c => c.charCodeAt(0))]))
  const pen = new OffscreenCanvas(image.width, image.height).getContext("2d")
  pen.drawImage(image, 0, 0)
  const {data} = pen.getImageData(0, 0, image.width, image.height)
  const linear = Array.from({length: 256}, (_, n) => n <= 10 ? n / 3294.6 : ((n / 255 + 0.055) / 1.055) ** 2.4)
  pictures[name] = new Float32Array(data.length / 4).map((_, i) =>
    0.2126 * linear[data[4 * i]] + 0.7152 * linear[data[4 * i + 1]] + 0.0722 * linear[data[4 * i + 2]])
}
window.contrast = (a, b) => (Math.max(a, b) + 0.05) / (Math.min(a, b) + 0.05)
"""

MARKS = [f".ring-{ring} .footprints" for ring in range(6)] + [
    "#floor .spoke",
    ".trail",
    ".offer[transform='translate(81.3 -64.8)'] text",
    ".offer[transform='translate(101.4 23.1)'] text",
]


def set_theme(tab, theme):
    features = {
        "forced-colors": "none" if theme == "usual" else "active",
        "prefers-color-scheme": "dark" if theme == "dark" else "light",
    }
    tab.call("Emulation.setEmulatedMedia", features=[{"name": k, "value": v} for k, v in features.items()])
    tab.settle()


def take_picture(tab, name):
    png = tab.call("Page.captureScreenshot", optimizeForSpeed=True)["data"]
    tab.run(f"keep({name!r}, {png!r})")


def set_opacity(tab, selector, opacity):
    tab.run(f"document.querySelectorAll({selector!r}).forEach(it => it.style.opacity = {opacity!r})")


def contrasts_of_marks(tab, theme):
    """Each mark's contrast with what's there when it's hidden, summed over its pixels."""
    set_theme(tab, theme)
    take_picture(tab, theme)
    for mark in MARKS:
        set_opacity(tab, mark, "0")
        take_picture(tab, "hidden")
        set_opacity(tab, mark, "")
        yield tab.run(f"pictures.{theme}.reduce((sum, it, i) => sum + contrast(it, pictures.hidden[i]) - 1, 0)")


def expect_every_edge_to_show(tab, scene):
    """Wherever two neighboring pixels of the rings differ in the usual look, they do in each theme.

    The pairs are summed by how clear they usually are, so that cards can't make up for faint marks.
    """
    for theme in "light", "dark", "usual":
        set_theme(tab, theme)
        take_picture(tab, theme)
    for theme in "light", "dark":
        shares = tab.run(f"""{{
          const floor = document.querySelector("#floor").getBoundingClientRect()
          const radius = Math.min(floor.width, floor.height) / 2 - 2
          const sums = [1.1, 1.3, 2, 4].map(least => ({{least, usual: 0, kept: 0}}))
          pictures.usual.forEach((_, i) => {{
            const x = i % innerWidth - floor.x - floor.width / 2
            const y = Math.floor(i / innerWidth) - floor.y - floor.height / 2
            if (Math.hypot(x, y) > radius) return
            for (const next of [i + 1, i + innerWidth]) {{
              const usual = contrast(pictures.usual[i], pictures.usual[next])
              const sum = sums.findLast(it => usual >= it.least)
              if (!sum) continue
              sum.usual += usual - 1
              sum.kept += Math.min(usual, contrast(pictures.{theme}[i], pictures.{theme}[next])) - 1
            }}
          }})
          sums.map(it => it.kept / it.usual)
        }}""")
        assert min(shares) >= SHARE_OF_USUAL, (scene, theme, [round(it, 2) for it in shares])


def restore(tab, backup):
    tab.tap(".tools .new")
    tab.run("[...document.querySelectorAll('dialog button')].find(it => it.textContent == 'Backup').click()")
    tab.wait_for("textarea")
    tab.run("document.querySelector('textarea').focus()")
    tab.call("Input.insertText", text=backup)
    tab.run("document.querySelector('textarea').form.requestSubmit()")
    tab.wait_for(".ending")
    tab.settle()


with Browser() as browser:
    for size in (1280, 800), (390, 844):
        with Tab(browser, size=size) as tab:
            tab.run(HELPERS)
            restore(tab, WON)
            tab.press("u")
            tab.settle()
            tab.tap(place("53"))
            expect(tab.texts(", ".join(MARKS[-2:])), ["+70", "−30"], "the glows at 12 and 13")
            usual = list(contrasts_of_marks(tab, "usual"))
            assert min(usual) > 10, f"A mark wasn't drawn: {usual}"
            for theme in "light", "dark":
                found = zip(MARKS, contrasts_of_marks(tab, theme), usual)
                faint = [f"{mark}: {a / b:.0%}" for mark, a, b in found if a < SHARE_OF_USUAL * b]
                expect(faint, [], (theme, size))

    with Tab(browser) as tab:
        tab.run(HELPERS)
        tab.tap(place("22"))
        tab.wait_for(".follow-up")
        expect_every_edge_to_show(tab, "three rings, with the next card's marks")
        restore(tab, WON)
        tab.press("u")
        tab.settle()
        tab.tap(place("53"))
        expect_every_edge_to_show(tab, "six rings, with the last card tried")
        tab.tap("#beat-3")
        tab.wait_for(".late-light")
        expect_every_edge_to_show(tab, "a coming beat's runs")
