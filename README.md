# Steady Seasons

Steady Seasons makes time-lapse films from webcam pictures, such as a year of a waterfall in one
minute. It's an HTTP service with three kinds of caller:

- A **camera** uploads frames. A frame is a picture, the time that it was taken, and scores for its
  brightness and clarity. Sending the same frame again is a *repeat*.
- An **editor** asks for a period and a number of frames. The service passes over darkness, fog and
  glare, selects the frames that make the smoothest film, and saves them as a sequence.
- A **partner** downloads the sequence's numbered pictures, which any video tool can join.

To save space, the service gradually thins out old frames, but never one that's in a saved sequence.

## Making a film

Build the server and start it, with a token for one editor and one partner:

    stet build
    EDITOR_TOKENS=edda:[REDACTED] PARTNER_TOKENS=pall:[REDACTED] tmp/main

Run the rest in another shell, in an empty folder. It needs curl 7.83 or later, and Python 3. First
set up the shell, and make a picture of one pixel to stand in for a real one:

    URL=127.0.0.1:8080
    AS_EDITOR='Authorization: Bearer [REDACTED]'
    AS_PARTNER='Authorization: Bearer [REDACTED]'
    field() { python3 -c "import json, sys; print(json.load(sys.stdin)['$1'])"; }
    echo iVBORw0KGgoAAAANSUhEUgAAAAEAAAABCAAAAAA6fptVAAAACklEQVR4nGNoAAAAggCBd81ytgAAAABJRU5ErkJggg== |
      base64 -d > falls.png

The editor registers a camera, which uses its key to upload frames for 1 and 3 January:

    KEY=$(curl -s -H "$AS_EDITOR" $URL/cameras --json '{"id":"gullfoss","title":"Gullfoss"}' | field key)
    for day in 01 03; do
      curl -s -H "Authorization: Bearer $KEY" --data-binary @falls.png \
        "$URL/frames?taken_at=2026-01-${day}T13:00:00Z&brightness=42&clarity=85"
    done

The editor saves a film of three days. The partner sees that it has two frames, and a gap on the
2nd, and downloads them as 00001.png and 00002.png:

    ID=$(curl -s -H "$AS_EDITOR" $URL/sequences --json '{"title":"New year","camera":"gullfoss",
      "from":"2026-01-01T00:00:00Z","to":"2026-01-04T00:00:00Z","frame_count":3}' | field id)
    curl -s -H "$AS_PARTNER" $URL/sequences/$ID

    # This stops with an error at a picture that doesn't arrive whole, and leaves no part of it.
    download() { curl -fsS --fail-early --remove-on-error -H "$AS_PARTNER" -OJ "$@"; }
    download "$URL/sequences/$ID/frames/[1-2]"

A year in one minute, at 24 frames a second, is 1,440 frames. Choose daily hours that are light all
year, so that the film doesn't swing through the day, and fill the gaps to get exactly that length:

    ID=$(curl -s -H "$AS_EDITOR" $URL/sequences --json '{"title":"A year","camera":"gullfoss",
      "from":"2026-01-01T00:00:00Z","to":"2027-01-01T00:00:00Z","frame_count":1440,
      "daily_from":"12:00","daily_to":"15:00","fill_gaps":true}' | field id)
    download --output-dir year --create-dirs "$URL/sequences/$ID/frames/[1-1440]"

Even if the camera sends a usable frame every 10 minutes, thinning alone leaves 174 gaps in this
film by the day that the year ends. A film of 1,095 frames, one for each of its hours, has none.

## Settings

The server reads these environment variables.

| Setting | Meaning |
|-|-|
| `EDITOR_TOKENS` | The editors, as `name:token` pairs with commas between. Use random tokens of 16 bytes or more. |
| `PARTNER_TOKENS` | The partners, if any, in the same form. The server won't start if a token is in both lists. |
| `DATA` | The folder for the archive, which is `data` by default. |
| `HOST`, `PORT`, `HOSTS` | Where it listens, which is 127.0.0.1:8080 by default, and the names that it answers to. |

## Routes

| Route | Who | What it does |
|-|-|-|
| `POST /cameras` | editor | Registers `{id, title}`, and shows the camera's `key` once |
| `POST /cameras/:id/key` | editor | Issues a new key, and ends the old one |
| `GET /cameras` | editor, partner | Lists the cameras |
| `POST /frames?taken_at&brightness&clarity` | camera | Stores the body, a JPEG, PNG or WebP. Scores are whole numbers from 0 to 100 |
| `GET /cameras/:id/frames?from&to` | editor | Lists frames in order of time, and says which are `struck`. Both ends are optional |
| `GET /cameras/:id/frames/:taken_at` | editor | Shows a picture |
| `DELETE /cameras/:id/frames/:taken_at` | editor | Erases a frame and its picture for good, unless a saved sequence has it |
| `PUT /cameras/:id/frames/:taken_at/struck` | editor | Strikes a frame out, as when its picture is broken |
| `DELETE /cameras/:id/frames/:taken_at/struck` | editor | Takes the strike back |
| `GET /cameras/:id/preview?from&to&frame_count` | editor | Selects without saving, and gives `cost`, `frames` and `gaps` |
| `POST /sequences` | editor | Selects and saves `{title, camera, from, to, frame_count}`, and gives its `id`, `selected_count`, `gap_count` and `film_length` |
| `GET /sequences` | editor, partner | Lists the saved sequences |
| `GET /sequences/:id` | editor, partner | Gives one, with its `cost`, `frames` and `gaps` |
| `GET /sequences/:id/frames/:number` | editor, partner | Downloads a frame, from 1 to `film_length` |
| `DELETE /sequences/:id` | editor | Deletes a sequence, so that its frames may be thinned or erased |
| `GET /thinning` | editor | Says whether thinning is `paused` |
| `POST /thinning/resume` | editor | Vouches for the clock, which ends a pause |
| `GET /healthz` | anyone | Says whether the server is ready |

Times are RFC 3339. An error is `{"error": CODE, "message": …}`. A preview or a save with a name
that it doesn't know gets 400 `unknown_name`, with that as `field`.

Send an `Idempotency-Key` header to retry a save, an upload or an erasure safely. A camera may use
100,000 of those keys a day, and then gets 429, so leave them out of a large import.

A list takes `limit` and `cursor`, and gives `items` and the `next` cursor, which is null on the
last page. No cursor, or an empty one, gives the first page. A real one still works after a restart,
and after the item that it follows has gone. Any other gets 400 `bad_cursor`.

## Selecting

The period, from `from` up to but not including `to`, is cut into `frame_count` equal intervals. A
frame is usable if it isn't struck, and meets `min_brightness` (10), `max_brightness` (90) and
`min_clarity` (50), which a preview or a save may set. An interval with no usable frame is a gap.
Each of the others gives one frame, chosen so that the sum of the jumps between neighbors is lowest:

    jump = 10 × difference in brightness + minutes between the times of day, the short way round

A preview or a save may also set daily hours, filled gaps or both. A saved sequence's summary gives
`daily_from` and `daily_to` (null if not set), `fill_gaps`, and `film_length`, which is how many
frames there are to download.

**Daily hours.** `daily_from` and `daily_to` are two different times of day in UTC, as `HH:MM` from
`00:00` to `23:59`. The hours include their start and not their end, and run past midnight if
`daily_to` is the earlier. Only the parts of the period within them count. Those are laid end to end
and cut into equal intervals, so an interval may span a night. A gap's `from` is its first moment
within the hours, and its `to` is just after its last. A period with no time in the hours gets
400 `empty_period`.

**Filled gaps.** With `fill_gaps` true, every interval has a frame, whose number is the interval's.
A gap holds the last selected picture before it, or at the very start the first one. Its entry in
`frames` has `held` true, and that picture's time and scores. It downloads like any other, and takes
no quota. The selected frames, `cost`, `gaps`, `selected_count` and `gap_count` are as without
filling. If every interval is a gap, the preview or the save gets 409 `no_usable_frame`.

## Thinning

Thinning cuts each day into *stretches*, and keeps a camera's best frame of each. A frame's stretch
grows as it ages. Thinning first looks at a frame, which is its *review*, 30 days after its upload.

| Once a frame is this old | Its stretch is |
|-|-|
| 30 days | 10 minutes |
| 180 days | 1 hour |
| 730 days | 6 hours |

A frame that isn't struck beats any that is. Next, one that meets the default limits is best, then
the clearest, then the earliest. Frames in saved sequences are kept as well, struck or not, and so
is any that was first uploaded in the last 30 days. A strike removes nothing until a frame's review.

A film of old frames can have gaps that it wouldn't have had earlier, if its intervals are near a
stretch's length or shorter, or if the frames that were kept lie outside its daily hours. So save a
film while its frames are young.

**Thinning depends on the server's clock,** and the server notes the time every hour. While the
clock is more than 7 days past that note, thinning is paused, and the log says so. Everything else
works. The pause ends when the clock is put right, or when an editor checks it and calls
`POST /thinning/resume`. A stop of over 7 days looks like a leap, so it needs an editor's word.

Smaller leaps go unnoticed and add up, so they can thin frames that much early. A frame that's
uploaded while the clock is slow gets less than its 30 days, and one that's uploaded while it's
ahead gets more.

## Erasing

An editor may erase a frame of any age, struck or not, even while thinning is paused. After the 204,
it isn't listed, shown or selected, and takes no quota. Its file leaves the disk shortly afterward.
Another frame with the same bytes keeps its picture. Whatever the camera then sends for that time is
a new upload, so remove the picture from the camera too. Even a repeat of the frame that began
before the erasure can bring the picture back.

**If a frame's stored picture can't be found, erasing gets 503 and changes nothing,** since its disk
may only be away. It works once the disk is back, or a repeat has mended the picture. A picture
that's there but damaged is erased like any other. The refusals 401, 403, 404 and 409 come first,
and a retry with its `Idempotency-Key` still gets the first reply.

**Erasing doesn't reach backups,** or copies that have been downloaded. If you restore all of a
backup from before an erasure, erase the frame again. Nor can erasing reach a file that's put back
afterward, as when only the pictures are restored. That includes the old file of a picture that was
mended while its disk was away, and one whose disk went away just after the 204. Such a file is
never served, but it stays on the disk.

A frame that's in a saved sequence gets 409 `frame_in_sequence`, and stays, since a sequence keeps
its pictures. `GET /sequences` gives each one's camera and period, and `GET /sequences/:id` the
times of its frames. Keep to this order: **strike the frame, save the new film, delete the old
sequences, and then erase.** An old sequence is all that keeps thinning from its other frames, so
save each one's replacement before you delete it. If the last step gets 404, thinning has already
taken the struck frame.

## Backups and lost pictures

The server makes no backup by itself. To make one, **stop the server and copy all of `DATA`,
including its empty files.** A copy that's made while it runs can lack pictures, and one without the
empty files refuses every upload. Stet's guide to backups, BACKUPS, isn't in this toolchain, though
the server's log mentions it.

A restore brings back a camera's replaced key, so replace that again. It also brings back erased
frames, as Erasing explains.

A picture that the disk has lost or damaged gets 503. To mend it, have its camera send the same
picture and scores again. After that 200, it's back in every sequence that has the frame, under all
of its numbers.

Each picture is checked from end to end before any of it is sent. Only damage that appears while
it's being sent can cut it short. The reply is then a 200 that ends before its `content-length`.

## Sizes

A picture may have 20 MiB, a sequence 10,000 frames, and a camera a million frames or 1 TiB.
Pictures are on disk. The rest is in memory, where a million new frames were measured at about
600 MB. After repeats or a restart they may take up to 850 MB, which is an estimate from a smaller
archive.

Selecting from a million frames takes up to 10 seconds and another 220 MB. That holds with daily
hours and filled gaps too, however long the period. Several such selections at once take longer, and
a preview gets 504 after 30 seconds.

## What's proved, and what's tested

Stet proves some rules for every input, and the others are only tested. `stet prove --thorough`
checks the proofs, and `stet test --thorough --scripts` runs the tests. The proofs trust Stet's
libraries, and measure a frame's age by the machine's clock. They don't say that a request finishes.

### What's proved

These are proved of selecting and downloading:
- A selection is made from all of the camera's frames in the period and its daily hours, and no
  others. Each interval gives one usable frame of its own, or is a gap just when it has none.
- The intervals share the time within the hours equally, to a microsecond. A gap is shown from its
  first moment within them to the end of its last.
- The selected frames run strictly forward in time. The cost is the sum of their jumps, by the
  formula above, and no other choice of usable frames within the hours costs less.
- A filled film has exactly `frame_count` frames, shows all of the selected pictures and no others,
  and never steps back in time. Each gap holds the picture that's described above, and is still
  reported. Filling is refused just when nothing was selected.
- What a preview shows, and whatever a save stores, is that selection, for the camera and options
  that were asked for. A save numbers the frames in order, and refuses if one has gone or been
  struck.
- A saved sequence is shown with its own `cost`, `gaps` and numbered `frames`. A frame is marked as
  `held` just when it's from another interval.
- A download only sends the picture that has that number in that sequence, and with its type.
- A request for a frame's picture only sends one that it found in the archive, at that camera and
  time.
- No route begins to send a picture until all of its file has been read without an error. That such
  a read finds any damage is only tested.

These are proved of the steps that store, thin and erase a frame:
- Storing an upload leaves its frame with the file that was just sent, or else fails. At a time that
  has a frame, it succeeds just when the scores and the picture's SHA-256 are the same.
- A review removes a frame just when it's 30 days old, is in no saved sequence, and has a better
  frame in its stretch. A frame that stays is reviewed again when its stretch next grows, or in 7
  days if only a sequence keeps it.
- When a frame is thinned, another is left in that quarter of the day. It isn't struck unless the
  thinned one was, and is usable by the default limits if the thinned one was.
- The erase route erases no frame but the one in its path. The step that removes it succeeds just
  when that frame is there and in no saved sequence, and changes no other frame, and no strike,
  sequence or pause. Refusing an erasure whose picture can't be found is only tested.

This is proved of every route and job:
- Unless it's erased, a frame is removed only if its stretch is left with a better one, so thinning
  never removes the best. A struck frame never counts as better than one that isn't.

These are proved of every route and job, and are also checked at each change to the data:
- Only an editor erases, and a change that erases a frame touches no other.
- Only a camera adds or mends its own frames. Only an editor changes cameras and sequences, strikes
  a frame or takes a strike back.
- A frame in a saved sequence is never removed, and a sequence is saved only with frames that exist,
  aren't struck and are its own camera's.
- A saved sequence keeps its frames, their numbers, its period, hours, limits, gaps and cost until
  it's deleted. Then it no longer protects any frame.
- A frame's type and scores never change, and its picture is only replaced by a file with the same
  SHA-256. Neither mending nor striking changes anything else about it, such as its next review.
- Unless it's erased, a frame isn't removed within 30 days of being taken or first uploaded.
- While thinning is paused, no frame is reviewed, and none is removed unless it's erased. Only an
  editor can then note the time, which ends the pause. The time that's noted is always the clock's.
- A frame that arrives with the time, scores and picture of one that's on record as struck is struck
  too.

One more rule is checked at each change, for any route that's added later. A new sequence has, for
each interval in turn, either a gap or a frame from that interval that's within its hours and
limits. If it's filled, each gap holds the right frame. Nothing checks that such a route chose the
smoothest frames, or that its gaps had none.

### What's only tested

- **A success means that it was done.** The proofs say what an upload, a save or an erasure may
  change. They don't say that a valid one is accepted, or that it's on the disk once you're told so.
  So it's only tested that no request finds a frame after its erasure's 204.
- A route does nothing more than its job. For example, no proof stops another of the editors' routes
  from erasing a frame, or the erase route from ending a pause.
- Callers are signed in correctly, and read only what they may. No key or token reaches the disk or
  the log, and a partner or another camera can't tell from any reply that a frame was uploaded or a
  key replaced.
- A request is read correctly, with its defaults, times of day and unknown names, and a frame is
  stored with the time and scores that were sent.
- Lists give each item once, and take only their own cursors. A download has the right file name,
  and its bytes arrive. A sequence's summary has its period, hours and `film_length`.
- Reviews run, the time gets noted, a pause is shown and logged, and thinning catches up after it.
- A strike is accepted, and stays on record after a repeat or thinning.
- A lost or damaged picture gets 503, and an erasure is refused while its disk is away.
- A repeat mends a picture, even a held one or with the quota full.
- A camera is kept to its quota, of which a held frame takes none. A thinned or erased picture
  leaves the quota and the disk, and another frame with the same bytes keeps its picture.
- Uploads don't wait for thinning to finish, and aren't refused because of it, with disk syncs of up
  to 3 seconds. A crowded stretch doesn't slow a review.
- An archive from before daily hours still opens.
- The archive survives crashes, power cuts and full disks. A save may race with thinning, a strike
  or an erasure, and a download or an erasure may race with a repeat.

The tests in src/scenes run the whole server on a simulated network, disk and clock. test/run.stet
tries the largest picture and sequence on the built server, and `slow/largest_archive.py tmp/main`
tries the largest archive.
