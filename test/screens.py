"""Opens the screens whose colors the scripts check, with nothing moving on them."""
from chromium import Tab, wrapped

BOLT_COUNTS = {"pump": 6, "gearbox": 8, "axle": 12}
ONCE_ROUND = "gearbox.cgccrccc." + "-".join(f"{bolt}x24" for bolt in range(1, 9))


def use_colors(tab, forced, scheme="light", media=""):
    features = {"forced-colors": "active" if forced else "none", "prefers-color-scheme": scheme, "prefers-reduced-motion": "reduce"}
    tab.call("Emulation.setEmulatedMedia", media=media, features=[{"name": k, "value": v} for k, v in features.items()])


def open_link(browser, fragment):
    tab = Tab(browser)
    use_colors(tab, forced=False)
    tab.call("Emulation.setScrollbarsHidden", hidden=True)  # Chromium repaints their arrows when it likes.
    tab.visit("/#" + fragment)
    return tab


def enter(tab, label, value):
    tab.run(f"""{{
        const field = document.querySelector("[aria-label='{label}']")
        field.value = "{value}"
        for (const name of ["input", "change"]) field.dispatchEvent(new Event(name, {{ bubbles: true }}))
    }}""")
    tab.settle()


def open_at_the_end(browser, record):
    tab = open_link(browser, wrapped(record))
    enter(tab, "Step", tab.run("document.querySelector('[aria-label=Step]').max"))
    return tab


def audit_link(cover, brushing, order, torques):
    return wrapped(f"audit.{cover}.{brushing}." + "-".join(f"{torque}_{order}" for torque in torques))


def open_audit(browser, *instruction):
    return open_link(browser, audit_link(*instruction))


def open_bench(browser, record):
    """The bench has this job on it, and no saved leak tests."""
    cover = record.split(".")[0]
    tab = open_link(browser, "")
    tab.run(f"localStorage.clear(); sessionStorage.cover = '{cover}'; sessionStorage.{cover} = '{wrapped(record)}'")
    tab.reload()
    return tab


def run_leak_test(tab):
    tab.click("Run the leak test")
    tab.wait_for("!document.querySelector('.waiting')")
