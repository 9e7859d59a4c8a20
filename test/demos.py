# Packs generated demos with the built program, $PROGRAM, and measures what it costs to use them.
import collections, os, random, shutil, subprocess, time
from helpers import record

Cost = collections.namedtuple("Cost", "seconds processor_seconds megabytes")


def measure(command):
    start = time.monotonic()
    child = subprocess.Popen([os.environ["PROGRAM"], *command.split()], stdout=subprocess.DEVNULL)
    _, status, usage = os.wait4(child.pid, 0)
    assert status == 0, f"{command} failed"
    return Cost(time.monotonic() - start, usage.ru_utime + usage.ru_stime, usage.ru_maxrss / 1024)


def plain(rng, size):
    return b"\xfa" * size


def texture(rng, size):
    return rng.randbytes(size).translate(bytes(240 + byte % 2 for byte in range(256)))


def photograph(rng, size):
    return rng.randbytes(size)


class Page:
    def __init__(self, number, width, height, pixels):
        self.number, self.width, self.height = number, width, height
        self.pixels = bytearray(pixels)

    # Paints a box in this page's own color.
    def fill(self, left, top, right, bottom):
        color = bytes([self.number % 256, self.number // 256, 9])
        row = color * (min(right, self.width) - left)
        for y in range(top, min(bottom, self.height)):
            at = 3 * (y * self.width + left)
            self.pixels[at:at + len(row)] = row


def bars(rng, page):
    for x in range(10, page.width - 40, 48) if page.number else []:
        page.fill(x, rng.randrange(page.height // 2), x + 8, page.height)


def noise(rng, page):
    page.pixels = photograph(rng, len(page.pixels))


# The costs of packing, of cutting every other screen, and of drawing the first and the last. Each
# screen is the one background, with whatever `decorate` paints on it.
def costs(count, width, height, background, decorate):
    rng = random.Random(1)
    pixels = background(rng, 3 * width * height)

    def pictures():
        for number in range(count):
            page = Page(number, width, height, pixels)
            decorate(rng, page)
            yield str(number), page.pixels

    screens = [dict(name=f"s{n}", picture=str(n), features=["x"] * (n % 2)) for n in range(count)]
    record("tour", screens, width, height, pictures())

    found = {"pack": measure("pack tour --out whole.demo")}
    found["trim"] = measure("trim whole.demo --cut x --out client.demo")
    for number in [0, count - 1]:
        found[f"draw s{number}"] = measure(f"draw whole.demo s{number} --out drawn")
        subprocess.run(["cmp", "drawn", f"tour/{number}"], check=True)
    survivor = (count - 1) // 2 * 2
    measure(f"draw client.demo s{survivor} --out drawn")
    subprocess.run(["cmp", "drawn", f"tour/{survivor}"], check=True)
    shutil.rmtree("tour")
    return found
