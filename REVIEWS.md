# Reviews

## 2027-01-06, at a98c334

Two small bugs. I found no lost data, panic, second winner, wrong charge or stranger's access.

**Tried, on the built server:** odd and largest corrections; bad cursors; strangers and revoked tokens; reused idempotency keys; corrections racing with acceptances, arrivals and releases; a reply just after a real deadline; 19 random runs of 700 steps with kills and restarts, nine of which began on data from three older builds; a data file cut short, a linked folder and two servers on one folder; and a restart with 2,000 trucks and 1,800 overdue offers. I didn't try the new year or a full disk.

Below, a report is a `breakdown` of a 1,400 kg car, and Tom's is the only truck, a flatbed for 3,500 kg, unless it says otherwise.

### Bugs

1. **A truck whose driver is changed skips an older waiting job.**
   - Input: Ann reports 14,000 kg, and waits. Bob reports, and Tom is offered his job. Ann corrects hers to 1,400 kg. A dispatcher sends `PATCH /trucks/:id` with `{"driver": UNA}`, which withdraws Bob's offer.
   - Right answer: Una is offered Ann's job. NOTES.md says "oldest report first", and makes an exception only for a job that was just declined or a new replacement.
   - What it did: Bob's job is `offered` again, and Ann's is still `waiting`. The same happens with no correction, if Ann is `stuck` and the change also adds a `winch`.
2. **An idempotency key can take 20 times the memory that README.md says.**
   - Input: Ann reports with a note of 2,000 emoji, and sends `PATCH /jobs/:id` with `{}` 100,000 times, each under a new key.
   - Right answer: about 50 MB, by README.md's "about half a kilobyte" a key, which an operator would size the machine by.
   - What it did: after 44 seconds it held 1.07 GB of memory and 1.8 GB of disk, and a restart kept the memory. With no note, a key took 1.2 KB. Only then did she get 429. Other callers were still served, even with `STET_MEMORY=512MB`.

### For the owner to decide

README.md or NOTES.md names each of these. I saw each happen, and it could hurt a user.

1. **A correction can cost a member their truck, though it "never costs my place in line".** Tom is offered Ann's job. She mistypes 14,000 kg, and at once corrects it to 1,400. Tom is now idle and never asked again, and Bob, who reports later, gets him. Ann waits for a dispatcher's retry, and no reply tells her so. Canceling and reporting again gets her Tom at once. She also waits if Tom declined a wrong pin, and she then moves it to where he's parked.
2. **A driver can accept one job and get another.** Tom's offer says 0 m. Ann moves the pin 530 km, to where Una's idle truck is. His offer still says 0 m, so he accepts with `eta_minutes` 5, and wins a job 530 km away that's due in 5 minutes. Una is never asked.
3. **A member can't say that the truck on its way is too small.** After Tom accepts, a correction to 4,000 kg gets 409, even from a dispatcher, and its note isn't saved. A release then offers the wrong weight onward at once. A second 3,500 kg truck accepted it, and the correction got 409 again.
4. **A driver can use up a callout from anywhere.** A truck in Sydney was offered a job in London, accepted it and "arrived" at once, and Ann's `used` went to 1.
5. **A driver keeps a member's details.** After completing the job and leaving the truck, Tom could still read "gate code 4411". Repeating his acceptance under its key gave him her phone number too.
6. **Revoking a winner's token leaves the member waiting unseen.** The job stays `accepted`, and is in neither `/queue` nor `/late` until it's due.

## 2027-01-06, second review, at 1906118

No new bug. The code hasn't changed since the review above, so its two bugs are still open.

**Tried, on the built server:** odd values and nulls in the records of members and trucks; 507 distances against another formula, with the poles and the date line; paging through 450 late jobs with ties, and while releasing them; writes that the disk refuses; five members filling 512 MB with idempotency keys; one member correcting on 3,000 connections, with 10,000 trucks; SIGTERM and copying `DATA` under load; bad `DISPATCHER_TOKENS` and a removed dispatcher; and README.md's walk-through. Nothing that was acknowledged was lost, and no flood held up another caller. With 20,000 waiting jobs, 2,000 trucks and 1,800 unanswered offers, a job moved on up to 15 seconds late.

**Tried, in simulation:** a job that waits across the new year, a clock that's set back, and a full disk. I didn't check README.md against the claims again.

### For the owner to decide

Each of these follows from a rule or a limit in README.md or NOTES.md, and I saw each happen. Reports and trucks are as above.

1. **An outage can leave a member waiting beside an idle truck.** Tom is offered Ann's job, and the disk stops taking writes for 65 seconds. He accepts in time, and gets 507. Afterward his offer is `expired`, so he's barred. Ann waits for a dispatcher's retry, and Bob, who reports later, gets Tom. Stopping the server for 61 seconds does the same. While the disk refused writes, `/healthz` still said 200.
2. **A member can keep last year's callout, and a place at the head of the line.** Ann's allowance is 1. On 31 December she reports `stuck`, which no truck can do, and nobody cancels it. On 1 July she corrects its place, vehicle and problem to a new breakdown. She's served before Bob, who has waited an hour. After the arrival her `used` is 0, and she can report again. The ticket asks that a correction keep the year and the place, but NOTES.md also says that callouts don't carry over.
3. **A job that's never completed blocks its member, unseen.** Tom arrives, and forgets to complete. Ann's next report gets 409 `job_open`, and her cancel gets 409 `job_arrived`. The job is in neither `/queue` nor `/late`, even past its due time, so she can't get help until Tom or a dispatcher thinks to complete it.
4. **A driver who doesn't answer costs each job a minute.** With three such trucks, Ann's job reached `/queue` after 180 seconds. They stayed on duty, and the next report went to the same nearest one. So 60 of them would keep a job out of the queue for an hour.
5. **A dispatcher's decision about a driver doesn't hold.** A dispatcher takes Tom's truck off duty. He puts it back on himself, and wins the next job. And if a dispatcher releases his job and he and Una then swap trucks, he's offered the replacement, and she is barred from it.
6. **A driver can be told that he lost a job that's his.** Tom has the offer, and a dispatcher assigns the job to his truck. His acceptance gets 409 `offer_withdrawn`, and `/me/offer` is null, just as if Ann had canceled. But the job is `accepted`, and she's waiting for him.
7. **Putting a fast clock right stretches an open offer.** Tom is offered Ann's job while the clock is an hour fast, and it's then set back. After 59 minutes he still had the offer, Una hadn't been asked, and the job wasn't in `/queue`.
