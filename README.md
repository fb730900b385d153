# Copper cable cutover sheets

An HTTP service that checks a batch of telephone cable splices by tracing every line from exchange to house, and then records only the work that's reported done. A technician uploads a sheet of disconnections and joins, and the service finds crossed lines, dead ends and known faulty pairs. A planner approves it. The technician then commits the steps that he's finished, and gets back those that remain and the subscribers who are out.

## Run it

    stet build
    ADMIN_NAME=root ADMIN_PASSWORD='a long password' tmp/main

It listens on `HOST` and `PORT` (127.0.0.1:8080), and keeps its data in the folder `DATA` (data/). In another shell, hire a planner and a technician:

    U=127.0.0.1:8080
    field() { python3 -c "import json, sys; print(json.load(sys.stdin)['$1'])"; }
    token() { curl -s $U/$1 -d "name=$2&password=a long password" | field token; }
    root=$(token login root) pia=$(token join pia) tom=$(token join tom)
    curl -X PUT $U/members/pia/role --oauth2-bearer $root --json '{"role":"planner"}'
    curl -X PUT $U/members/tom/role --oauth2-bearer $root --json '{"role":"technician"}'

The planner enters the settlement as it stands:

    curl $U/settlements --oauth2-bearer $pia --json '{
      "name": "saattut", "exchange": "ex",
      "cables": [{"name": "old", "from": "ex", "to": "hill", "pairs": 10},
                 {"name": "new", "from": "ex", "to": "hill", "pairs": 20}],
      "subscribers": [{"name": "ane", "port": 1, "cabinet": "hill"}],
      "joins": [{"at": "ex", "a": {"port": 1}, "b": {"pair": ["old", 3]}},
                {"at": "hill", "a": {"pair": ["old", 3]}, "b": {"house": "ane"}}],
      "faulty_pairs": [["new", 1]]}'

The technician plans to move Ane to the new cable, and the planner approves:

    sheets=$U/settlements/saattut/sheets
    id=$(curl -s $sheets --oauth2-bearer $tom --json '{"title": "Hill cutover", "steps": [
      {"action": "disconnect", "at": "ex", "a": {"port": 1}, "b": {"pair": ["old", 3]}},
      {"action": "join", "at": "ex", "a": {"port": 1}, "b": {"pair": ["new", 2]}},
      {"action": "disconnect", "at": "hill", "a": {"pair": ["old", 3]}, "b": {"house": "ane"}},
      {"action": "join", "at": "hill", "a": {"pair": ["new", 2]}, "b": {"house": "ane"}}]}' | field id)
    curl -X POST $sheets/$id/approve --oauth2-bearer $pia

After the first of these reports, steps 3 and 4 remain and Ane's line has a dead end at the hill. After the second, the sheet is finished and nobody is out.

    curl $sheets/$id/commits --oauth2-bearer $tom --json '{"steps": [1, 2]}'
    curl $sheets/$id/commits --oauth2-bearer $tom --json '{"steps": [3, 4]}'

## Routes

Anyone may `POST /join`, `/login` and `/logout`, but sees nothing until an admin gives them a role by `PUT /members/NAME/role`. The roles are `visitor`, `technician`, `planner` and `admin`, and each includes those before it. Below, `S` is `/settlements/NAME`.

| Route | Role | What it does |
|-|-|-|
| `POST /settlements` | planner | Enters a settlement's records |
| `GET /settlements`, `GET S` | technician | Lists the settlements, or shows one's records as they are now |
| `POST S/cables`, `POST S/subscribers` | planner | Adds one, written as in the records |
| `DELETE S/subscribers/NAME` | planner | Removes a subscriber |
| `PUT S/faults/CABLE/PAIR` | technician | Marks a pair as faulty |
| `DELETE S/faults/CABLE/PAIR` | planner | Marks it as repaired |
| `GET S/subscribers/NAME` | technician | Traces one line |
| `GET S/outages` | technician | Traces every line, and lists those that don't work |
| `POST S/sheets` | technician | Uploads a sheet, and checks it |
| `GET S/sheets`, `GET S/sheets/ID` | technician | Lists sheets, newest first (`?limit=`, and `?from=` with the last page's `next`), or shows one |
| `POST S/sheets/ID/approve`, `…/cancel` | planner | Approves a sheet, or ends it |
| `POST S/sheets/ID/commits` | technician | Records the steps with these numbers as done |

A sheet is shown with its `status` (`proposed`, `approved`, `suspended`, `finished` or `canceled`), its `commits`, its `remaining` steps, the settlement's `outages` now, and a `check` of what the remaining steps would leave. The check has `passes`, the `conflicts` of steps that can't be done, and its own `outages`. A traced line has its `condition` (`working`, `crossed`, `dead_end` or `faulty_pair`), its `path`, its `faulty_pairs` and where it `ends`. A refusal has an `error` code and a `message`.

A name is up to 32 lower-case letters, digits or hyphens. A settlement may have 10,000 subscribers, on ports 1 to 99,999, and 50,000 pairs, with 4,800 in a cable. A sheet may have 20,000 steps. At that size a commit takes about a second, during which other writes wait.

## What's proved, and what isn't

These are proved of the functions that the routes call, for every network and every sheet:
- No wire end is ever joined to two others.
- A sheet is approved, and is shown as `approved`, only if its remaining steps leave every subscriber connected to their own port over sound pairs. A sheet like that passes its check, unless a step is found to conflict.
- The outage list names exactly the subscribers who aren't connected like that, and a trace always ends.
- A commit changes the wiring by just the reported steps, and leaves just the others remaining. One that's refused changes nothing.
- A sheet takes no commit before it's approved or after it's canceled, and its author isn't its approver.

These are checked at run time, on every write: a settlement has one sheet under way; an approval or a cancellation comes from a planner; and the wiring changes by just the steps that leave the sheet under way.

The rest is only tested. A plain model checks which steps conflict, that good sheets and reports are accepted, and that what remains can always be finished. Examples check the reason and the path that are given for an outage. Tests of the whole server cover the routes and their JSON, the roles, crashes, disk faults, simultaneous writes and the largest settlement.
