#!/usr/bin/env python3
# Plans every school day for as far ahead as the built server allows. Taking one booster out of use
# must then flag just the rides that needed it, and not take long. Nor may a move, a canceled ride
# or a removal, or a handover or a sighting among two handovers for every night of the term. When
# someone else's change leaves a third of the rides short, one email has to give each one's reason.
import datetime, email, email.policy, http.cookiejar, json, os, queue, re, socketserver, subprocess
import threading, time, urllib.request

URL = os.environ["URL"]
CHILDREN = 12
opener = urllib.request.build_opener(urllib.request.HTTPCookieProcessor(http.cookiejar.CookieJar()))
inbox = queue.Queue()


class Relay(socketserver.StreamRequestHandler):
    def handle(self):
        self.wfile.write(b"220 ready\r\n")
        for command in self.rfile:
            if command.startswith(b"DATA"):
                self.wfile.write(b"354 go on\r\n")
                lines = [line.removeprefix(b".") for line in iter(self.rfile.readline, b".\r\n")]
                inbox.put(email.message_from_bytes(b"".join(lines), policy=email.policy.default))
            self.wfile.write(b"250 ok\r\n")


def next_email():
    return inbox.get(timeout=30).get_content().replace("\r\n", "\n")


def call(name, /, **arguments):
    headers = {"content-type": "application/json", "origin": URL}
    request = urllib.request.Request(f"{URL}/_calls/{name}", json.dumps(arguments).encode(), headers)
    with opener.open(request, timeout=30) as reply:
        return json.loads(reply.read() or "null")


def wait_for_server():
    for _ in range(200):
        try:
            return opener.open(f"{URL}/healthz").close()
        except OSError:
            time.sleep(0.1)
    raise SystemExit("the server didn't start")


def plan_term():
    me = call("account/me")["id"]
    today = datetime.date.fromisoformat(call("plans/outlook")["now"][:10])
    monday = today - datetime.timedelta(today.weekday())
    car = call("lists/add_car", car={"name": "Van", "drivers": [me]})
    runs = []
    for number in range(CHILDREN):
        home = call("lists/add_home", home={"name": f"Home {number}"})
        child = call("lists/add_child", child={"name": f"Child {number}", "home": home})
        booster = {"name": f"Booster {number}", "color": "red"}
        seat = call("seats/add", monday=str(monday), spot={"at": home}, seat=booster)
        runs.append((child, home, seat))

    # Each day has three rides to school and three back, of four children each.
    days = [today + datetime.timedelta(ahead) for ahead in range(2, 182)]
    for day in [day for day in days if day.weekday() < 5]:
        for direction, first_hour in [("to_school", 6), ("from_school", 14)]:
            for turn in range(3):
                group = runs[turn * 4 : turn * 4 + 4]
                call("rides/add", plan={
                    "date": str(day), "direction": direction, "car": car,
                    "leaves": f"{first_hour + turn:02}:00", "arrives": f"{first_hour + turn:02}:30",
                    "riders": [{"child": child, "home": home} for child, home, _ in group],
                    "seats": [
                        {"seat": seat, "leave_at": "school" if direction == "to_school" else home}
                        for _, home, seat in group
                    ],
                })
    return str(monday), runs


def timed(name, **arguments):
    began = time.monotonic()
    result = call(name, **arguments)
    seconds = time.monotonic() - began
    assert seconds < 5, (name, seconds)
    print(f"{name} took {seconds:.2f} s")
    return result


# Each night the booster goes to school and comes back, so every handover depends on all before it.
def hand_over_nightly(home, seat):
    before = call("plans/outlook")
    today = datetime.date.fromisoformat(before["now"][:10])
    there = {"seat": seat, "time": "19:00", "from": {"at": home}, "to": {"at": "school"}}
    back = {"seat": seat, "time": "20:00", "from": {"at": "school"}, "to": {"at": home}}
    days = [str(today + datetime.timedelta(ahead)) for ahead in range(1, 183)]
    ids = [call("handovers/add", errand=errand | {"date": day}) for day in days for errand in [there, back]]
    assert call("plans/outlook")["flags"] == []

    def causes():
        return [flag["cause"] for flag in call("plans/outlook")["flags"]]

    timed("sightings/add", seat=seat, spot="missing")
    assert causes() == [{"sighting": seat}] * (len(before["schedule"]["rides"]) // 3)
    timed("sightings/add", seat=seat, spot={"at": home})
    assert causes() == []

    van = {"in_car": before["lists"]["cars"][0]["id"]}
    away = timed("handovers/add", errand=there | {"date": days[0], "time": "21:00", "to": van})
    timed("handovers/cancel", id=away)
    timed("handovers/cancel", id=ids[-1])
    assert causes() == []


def sign_in(name):
    call("account/sign_in", email=f"{name}@example.com", password="a-long-password")


def lose_as_another_parent(home, seat):
    call("people/invite", name="Lena", email="lena@example.com")
    code = re.search(r"/reset#(\S+)", next_email())[1]
    call("reset/set_password", code=code, password="a-long-password")
    sign_in("lena")
    timed("sightings/add", seat=seat, spot="missing")
    flags = call("plans/outlook")["flags"]
    parts = [part.splitlines() for part in next_email().strip().split("\n\n")[1:]]
    assert [lines[-1].split("/")[-1] for lines in parts] == [flag["ride"] for flag in flags]
    assert len(parts) > 250
    for _, chosen, *others, _ in parts:
        assert "It's missing, as Lena said" in chosen
        assert all(line.endswith("at the school, and could be taken along.") for line in others)
    call("sightings/add", seat=seat, spot={"at": home})
    sign_in("admin")


def main():
    sign_in("admin")
    monday, [(child, home, seat), *others] = plan_term()
    assert call("plans/outlook")["flags"] == []
    hand_over_nightly(*others[0][1:])
    lose_as_another_parent(*others[1][1:])

    began = time.monotonic()
    call("seats/set_start", monday=monday, seat=seat, seen={"at": home}, spot="out_of_use")
    outlook = call("plans/outlook")
    seconds = time.monotonic() - began

    rides = outlook["schedule"]["rides"]
    needing_it = [ride["id"] for ride in rides if ride["plan"]["riders"][0]["child"] == child]
    assert len(needing_it) * 3 == len(rides) > 750
    assert [flag["ride"] for flag in outlook["flags"]] == needing_it
    assert seconds < 5, seconds
    print(f"flagged {len(needing_it)} of {len(rides)} rides in {seconds:.2f} s")

    lists = outlook["lists"]
    mover, booster = lists["children"][4], lists["seats"][8]
    moved = mover["details"] | {"home": home}
    timed("lists/update_child", id=mover["id"], change={"was": mover["details"], "now": moved})
    timed("seats/remove", seen=booster)
    flags = call("plans/outlook")["flags"]
    assert [flag["cause"] for flag in flags].count("booster_removed") == len(rides) / 3
    timed("rides/cancel", seen=rides[-1])


relay = socketserver.ThreadingTCPServer(("127.0.0.1", 0), Relay)
threading.Thread(target=relay.serve_forever, daemon=True).start()
settings = {
    "ADMIN_EMAIL": "admin@example.com", "ADMIN_PASSWORD": "a-long-password", "SITE_URL": URL,
    "SMTP": f"127.0.0.1:{relay.server_address[1]}", "MAIL_FROM": "app@example.com",
}
server = subprocess.Popen([os.environ["PROGRAM"]], env=os.environ | settings, stderr=subprocess.DEVNULL)
try:
    wait_for_server()
    main()
finally:
    server.terminate()
    server.wait()
