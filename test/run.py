#!/usr/bin/env python3
"""Plays the built server over real sockets, knowing only what it tells a player."""
import json
import os
import re
import socket
import subprocess
import tarfile
import textwrap
from concurrent.futures import ThreadPoolExecutor
from contextlib import contextmanager

PORT = int(os.environ["PORT"])
NOTES = "do re mi fa sol la ti high-do".split()
BAND_FOR = {"hum": "crown", "prime": "shoulder", "tierce": "hip", "quint": "waist", "nominal": "bow"}
TONES = list(BAND_FOR)


def command(data, *options):
    return [os.environ["PROGRAM"], "--listen", f"127.0.0.1:{PORT}", "--data", data, *options]


@contextmanager
def running_server(*options, data="yard"):
    """Kills the server when the block ends, as a crash would."""
    server = subprocess.Popen(command(data, *options), stdout=subprocess.PIPE)
    try:
        assert server.stdout.readline().startswith(b"listening")
        yield server
    finally:
        server.kill()
        server.wait()


class Connection:
    def __init__(self):
        self.socket = socket.create_connection(("127.0.0.1", PORT), timeout=60)
        self.lines = self.socket.makefile(encoding="utf-8")
        self.read()

    def read(self):
        message = ""
        while (line := self.lines.readline()) != "\n":
            assert line, "the server hung up"
            message += line
        return message

    def ask(self, line):
        self.socket.sendall(line.encode() + b"\n")
        while (message := self.read()).startswith("* "):
            pass
        return message


class Player(Connection):
    def __init__(self, name, verb="join", credentials="tin and copper"):
        super().__init__()
        reply = self.ask(f"{verb} {name} {credentials}")
        assert reply.startswith("Welcome"), reply

    def measure(self):
        """Returns how sharp each tone is, in hertz."""
        sharpness = {}
        struck = re.findall(r"(\w+) +nearest the (\d+) fork, and should be (\S+)", self.ask("strike"))
        for tone, fork, wanted in struck:
            fork = int(fork)
            heard = self.ask(f"listen {tone} {fork} {fork + 5}")
            near, *above = map(int, re.findall(r"(\d+) pulse", heard))
            side = 1 if above == [50 - near] else -1
            sharpness[tone] = fork + side * near / 10 - float(wanted)
        return sharpness

    def tune(self, note):
        """Gets a bell accepted. Returns each tone's posted pitch and sharpness, in tenths."""
        rows = re.findall(r"^ +([a-z]+)((?: +[-+.][.\d]*){5})$", self.ask("guide"), re.M)
        chart = {
            band: {tone: 0 if cell == "." else float(cell) for tone, cell in zip(TONES, row.split())}
            for band, row in rows
        }
        bell = re.search(r"bell (\d+)", self.ask(f"cast {note}"))[1]
        assert "turns on lathe" in self.ask(f"mount {bell}")
        posted = re.findall(r"(\w+) +(\S+) Hz, give or take (\S+)", self.ask(f"show {bell}"))
        for _ in range(40):
            heard = self.measure()
            astray = [tone for tone, _, limit in posted if abs(tenths(heard[tone])) > tenths(limit)]
            verdict = self.ask(f"offer {bell}")
            if not astray:
                assert verdict.startswith("Every tone"), (verdict, heard)
                return [(tenths(pitch), tenths(heard[tone])) for tone, pitch, _ in posted]
            assert verdict.endswith(f"out of tolerance: {', '.join(astray)}.\n"), (verdict, heard)
            reply = self.ask(f"cut {bell} {plan(chart, heard)}")
            assert reply.startswith("Bronze"), reply
        raise AssertionError(f"bell {bell} is still out of tune: {self.measure()}")


def tenths(hertz):
    return round(float(hertz) * 10)


def plan(chart, sharpness):
    """Works out the cuts for ordinary metal and, as the guide advises, takes half."""
    needed = dict.fromkeys(BAND_FOR.values(), 0.0)
    for tone in TONES * 20:
        left = sharpness[tone] + sum(chart[band][tone] * n for band, n in needed.items())
        needed[BAND_FOR[tone]] -= left / chart[BAND_FOR[tone]][tone]
    cuts = [f"{band} {max(1, int(n / 2))}" for band, n in needed.items() if n > 0.6]
    return " ".join(cuts) or "lip 1"


def check_a_ring_is_tuned_by_ear():
    with ThreadPoolExecutor(len(NOTES)) as pool:
        bells = list(pool.map(lambda i: Player(f"tuner{i}").tune(NOTES[i]), range(len(NOTES))))

    # The tower has to report just the gaps that the tuners' forks found.
    heard = {}
    for bell in bells:
        for pitch, sharpness in bell:
            heard.setdefault(pitch, []).append(sharpness)
    gaps = sorted((pitch, max(at) - min(at)) for pitch, at in heard.items() if max(at) > min(at))
    report = Player("tuner0", "login").ask("tower")
    told = re.findall(r"(\S+) Hz, (\d+) pulse", report)
    assert [(tenths(pitch), int(pulses)) for pitch, pulses in told] == gaps, (report, gaps)


def check_the_longest_lines(player):
    player.ask("cast do")
    player.ask("mount 9")
    assert player.ask("listen hum" + " 120" * 125).count("fork 120") == 125
    assert "too thin" in player.ask("cut" + " hip 999" * 63)
    assert "too thin" in player.ask("cut 0009" + " hip 999" * 63)
    assert "bell 8 isn't on your lathe" in player.ask(f"trim {8:0498} hip 19.5")
    walls = re.findall(r"^  (\w+) +(\d+\.\d) +\d+ ", player.ask("show 9"), re.M)
    every_band = " ".join(f"{band} {float(wall) - 0.1:.1f}" for band, wall in walls)
    assert player.ask("trim" + every_band.rjust(508)).count("mm thick") == 6
    assert "measures that already" in player.ask(f"trim {every_band}")
    assert "measures that already" in player.ask("trim 9" + every_band.rjust(506))
    assert "write `trim" in player.ask("trim" + " hip 19.5" * 56)
    assert "512 bytes at most" in player.ask("x" * 10_000_000)
    for _ in range(21):
        assert "pinned up" in player.ask("note 9 " + "n" * 505)
    assert player.ask("notes 9").count("n" * 505) == 20


def check_a_crowd_hears_the_news(speaker):
    crowd = [Player("ann", "login") for _ in range(200)]
    speaker.ask("note yard hello, all")
    for listener in crowd:
        while (message := listener.read()).startswith("* It's"):  # The hour may strike.
            pass
        assert message == "* bo notes on the yard: hello, all\n", message


def check_left_bells_outlast_a_vandal():
    founder, vandal = Player("founder"), Player("vic")
    bells = []
    for _ in range(500):  # That takes all of an hour's commands.
        bells.append(re.search(r"bell (\d+)", founder.ask("cast do"))[1])
        assert founder.ask(f"leave {bells[-1]}").startswith("You leave")
    for bell in bells[:10]:
        assert vandal.ask(f"adopt {bell}").startswith("You wheel")
        assert vandal.ask(f"scrap {bell}").endswith("is scrap.\n")
    for bell in bells[10:]:
        assert vandal.ask(f"adopt {bell}").startswith("No: you've adopted ten bells")
        assert vandal.ask(f"scrap {bell}") == "No: that bell isn't in your keeping.\n"


def check_the_gate_explains_bad_bytes():
    for line in [b"join di caf\xe9 au lait", b"\xff\xfd\x03login ann tin and copper", b"\xff" * 512]:
        with socket.create_connection(("127.0.0.1", PORT), timeout=60) as stranger:
            stranger.sendall(line + b"\r\nlogin ann tin and copper\r\n")
            _, reply = stranger.makefile("rb").read().split(b"\n\n", 1)
        assert reply == b"No: a line has to be UTF-8 text, with no control characters.\n\n", reply


def unpack(archive, folder):
    with tarfile.open(os.path.join(os.path.dirname(__file__), archive)) as old:
        old.extractall(folder)


def check_an_old_yard_opens(by_invitation):
    """The archive has what the last build without invitations or shut benches left when killed."""
    folder = f"old-{by_invitation}"
    unpack("before-invitations.tar.gz", folder)
    options, code = [], ""
    if by_invitation:
        codes = [f"{number:064}" for number in range(100_000)]
        with open("codes", "w") as file:
            file.write("\n".join(codes))
        options, code = ["--invitations", "codes"], codes[-1]

    with running_server(*options, data=f"{folder}/yard"):
        ann = Player("ann", "login")
        wilhelmina = Player("wilhelmina9", "login", "WILHELMINA9")
        assert ann.ask("bells") == "Bell 1 (do) is with ann on lathe 1.\n"
        assert re.search(r"hip +19.1 +2 +31 ", ann.ask("show 1"))
        assert "24 pulses" in ann.ask("listen hum 125")
        assert "The hip is 19.0 mm thick, with 30 shavings left." in ann.ask("trim hip 19.0")
        assert wilhelmina.ask("hand 2 ann") == "Bell 2 is on ann's bench now.\n"

        # The longest name, code and password fit on a line.
        Player("sixteenletters16", "join", f"{code} {'q' * 256}")
        Player("sixteenletters16", "login", "q" * 256)

    if by_invitation:
        ended = subprocess.run(command(f"{folder}/yard"), capture_output=True, timeout=60)
        assert ended.returncode == 1 and ended.stdout == b"", ended
        assert ended.stderr.splitlines()[-1] == (
            b"This yard is by invitation. Give --invitations FILE, or --open to let anyone join."
        ), ended


def check_an_old_tower_is_seated():
    """The archive has what the last build without seats left when killed, and what it showed.

    That build's castings were given a fixed seed. It accepted do bells 1, 2 and 3, which are 5, 3
    and 3 pulses from true, and a true sol, bell 4. Bell 5 is a true do that ann keeps.
    """
    unpack("before-seats.tar.gz", "old-tower")
    with open("old-tower/replies.json") as file:
        old_replies = json.load(file)

    def in_gallery(player):
        return re.findall(r"Bell (\d+) \(do\) is in the gallery", player.ask("gallery"))

    with running_server(data="old-tower/yard"):
        ann = Player("ann", "login")
        tower = ann.ask("tower")
        assert tower.startswith("Ring 1, with 2 of its 8 seats filled:\n  do: bell 2, 3 pulses"), tower
        assert "sol: bell 4, 0 pulses" in tower and tower.endswith("No two of them disagree.\n"), tower
        assert in_gallery(ann) == ["3", "1"]
        for line, reply in old_replies.items():
            if line in ("show 1", "show 3"):
                reply = reply.replace("in the tower", "in the gallery")
            assert ann.ask(line) == reply, line

        assert ann.ask("offer 5").endswith("\nBell 2 goes to the gallery.\n")

    with running_server(data="old-tower/yard"):
        assert in_gallery(Player("ann", "login")) == ["3", "2", "1"]


def check_the_example_in_the_readme():
    """Only the numbers and the drawing of pulses may differ from one casting to the next."""

    def outline(reply):
        return re.sub(r"\d+ pulses? .*|\d+", "N", reply.strip())

    with open(os.path.join(os.path.dirname(__file__), "..", "README.md")) as file:
        example = re.search(r"^    > join .*?^    Goodbye\.$", file.read(), re.M | re.S)[0]
    with running_server(data="example"):
        visitor = Connection()
        for exchange in textwrap.dedent(example).split("\n\n"):
            line, shown = exchange.removeprefix("> ").split("\n", 1)
            reply = visitor.ask(line)
            assert outline(reply) == outline(shown), (line, reply)


def main():
    check_the_example_in_the_readme()
    check_an_old_tower_is_seated()
    check_an_old_yard_opens(by_invitation=False)
    check_an_old_yard_opens(by_invitation=True)
    with running_server():
        check_a_ring_is_tuned_by_ear()
        ann = Player("ann")
        check_the_longest_lines(ann)
        check_a_crowd_hears_the_news(Player("bo"))
        check_left_bells_outlast_a_vandal()
        check_the_gate_explains_bad_bytes()

        assert ann.ask("cut crown 3").startswith("Bronze")
        views = ["tower", "show 9", "strike", "notes yard"]
        before = [ann.ask(view) for view in views]
        assert before[0].count(" from true, tuned by ") == len(NOTES)

    assert os.listdir("yard") and not os.path.exists("data")
    with running_server() as server:
        ann = Player("ann", "login")
        assert [ann.ask(view) for view in views] == before

        server.terminate()
        assert server.wait(30) == 0


if __name__ == "__main__":
    main()
