# Measurements
Run these commands from the package's top folder.

## Speed
Anchors find where a repeat begins. The sender then follows the earlier copy from packet to packet (link/trails.stet), so most of a repeated page needn't be looked up. Every copy's anchors are still indexed, so that the page can be found for as long as any copy is in the history. A copy that's found leads back to the one that it was made from (link/sources.stet), which is more often whole and confirmed.

bench/school.stet times thirty pupils who fetch the same 10 MB of pages, six at a time, among small packets and bytes that never repeat, on a line that loses one frame in a hundred. Build it with `stet build bench/school.stet -o tmp/school`, and run `tmp/school staggered 20 PAGE...` with 200 MB of pages. These are for twenty such rounds of real HTML, which are 6.8 GB, through both ends with 16 MiB of history each. The two ends take 39 MiB together.

| The pupils read the pages | On the line | Encoding | Decoding |
|-|-|-|-|
| One behind another (`staggered`) | 14.8% | 14 s | 3.8 s |
| All at once (`together`) | 13.5% | 13 s | 3.5 s |
| Each in their own order (`shuffled`) | 17.1% | 18 s | 4.5 s |

bench/main.stet times any files, with no loss. Build it with `stet build bench/main.stet -o tmp/bench`, and run `tmp/bench 16 30 FILE...` for a history of 16 MiB and 30 pupils.

| Traffic | On the line | Encoding | Decoding |
|-|-|-|-|
| 30 pupils read a book of 4 MB of HTML | 4.1% | 700 MB/s | 3 GB/s |
| One pupil reads 99 MB of reference pages | 18.0% | 270 MB/s | 1.3 GB/s |
| Random bytes | 101.1% | 480 MB/s | 3.5 GB/s |

Both tables count the frames' headers. They're from one core of a busy shared server, whose times vary by a third or more from run to run.

## What a waiting room saves
In bench/class.stet, thirty pupils offer 16 packets each in every round trip, until they have a page of 200,000 bytes. Build it with `stet build bench/class.stet -o tmp/class`, and run `tmp/class PAGE...`. The HTML is 224 pages of Rust's documentation.

| On the line, with headers | Random bytes, no room | With one | HTML's mean, no room | With one | HTML's worst, with one |
|-|-|-|-|-|-|
| The page as it is | 88.6% | 5.3% | 54% | 4.0% | 5.2% |
| With 40 fresh bytes before each packet | 89.0% | 8.3% | 55% | 7.6% | 9.8% |
| With one frame in twenty lost, leaving out answers | 88.8% | 5.8% | 54% | 4.3% | 5.9% |

On a line that loses one frame in five, a page of 2 MB that every pupil cuts alike takes 13%, leaving out answers.

## What it costs
- A packet that waits is usually one round trip late, and so is the rest of its flow. The ten or eleven round trips above become about one more, and thirteen at worst, on a line with no limit to its speed.
- The sender takes 1.5 to 2 times as long there, since a packet may be matched twice before it's encoded. After each report, the first packet of each waiting flow is judged again, which takes about 1 ms for 1,000 flows.
- A full room takes about 3.5 times its size in memory with packets of 1,000 bytes, and about 13 times with the smallest. A small room may take 70 KB more.

## What answers take
This is what answers take of the packets' size, headers included, when that class opens its page on a line that loses one frame in twenty.

| Answers | Random bytes | HTML's mean | HTML's worst |
|-|-|-|-|
| With a waiting room | 0.4% | 0.2% | 0.4% |
| With none, so that most packets first go in full | 4.6% | 2.7% | 4.5% |

Answers in full would take about 5.3%. On 16 MB of that HTML, no packet went again more than 12 bytes longer than it first did. The sender remembers its references in a table that's a quarter of its history's size. One answer can bring about 2,400 repeated packets, and a request takes about 30 bytes.
