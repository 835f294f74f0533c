// These tests run the real main on a simulated network, disk and clock. The ones here stop it, and
// start it on folders that older servers saved. Those of the game are in scenes/, by subject.
import server/scenarios { send_sigterm }
import ./scenes/players { heard, join, score, send, with_server }
import ./scenes/replies { no_scores }

with scenarios

// A server whose seals had 16 digits saved this folder, less the zeros at the end of its log.
const short_seals = embed "../test/short_seals/"

// A server that had no trials saved this folder after ann qualified, less the zeros at the end of
// its log.
const before_trials = embed "../test/before_trials/"

test "a shutdown says goodbye" {
  with_server(() => {
    join(["ann"])
    send_sigterm()
    expect heard("ann") == "The paddock is closing. The brooms will remember you.\n"
  })
}

test "a ride that was saved when seals were shorter opens to the same texts, with 32 digits" {
  files: List<(Str, [u8])> = short_seals.map(((name, bytes)) => (name, bytes))
  scenarios.run(main, settings: ["--listen", ":8090", "--data", "."], files: files, () => {
    join(["bo"])

    // Ann saw bb7ad58fb7fd841a, 37765f3b055fbe89 and 19a69e2238ca442b.
    expect send("bo", "seals ann") == """
      Each seal is the start of the SHA-256 of the text in quotes.
         1  bb7ad58fb7fd841ab4e8b68f2a3918cd  "hover e9121f65de5aa68128ac1ad1"
         2  37765f3b055fbe8993c608e5dc42cd46  "left a3be824b078b2b290e17a81c"
         3  19a69e2238ca442b6478d4d42405f738  "hover a6e8a52135f0fcb513a1a96c"

      """
  })
}

test "a folder from before there were trials reads as it did, and its trust counts for one" {
  files: List<(Str, [u8])> = before_trials.map(((name, bytes)) => (name, bytes))
  scenarios.run(main, settings: ["--listen", ":8090", "--data", "."], files: files, () => {
    join(["ann"])
    expect send("ann", "replay") == """
      --- Replay: ann on Clover ---
      tick  lean     expected       L    R    F  counted for
         1  left     -
         2  right    left           1    0    0  ann at any time
         3  forward  -
         4  left     -
         5  right    left           2    1    1  ann at any time
         6  forward  -
         7  left     -
         8  right    left           3    2    2  ann at any time
         9  forward  -
        10  left     -
        11  right    left           4    3    3  ann at any time
        12  forward  -
        13  left     -
        14  right    left           5    4    4  ann at any time
        15  forward  -
        16  left     -
        17  right    left           6    5    5  ann at any time
        18  forward  -
        19  left     -
        20  right    left           7    6    6  ann at any time
        21  forward  -
        22  left     -
        23  right    left           8    7    7  ann at any time
        24  forward  -
        25  left     -
        26  right    left           9    8    8  ann at any time
        27  forward  -
        28  left     -
        29  right    left          10    9    9  ann at any time
        30  forward  -

      """
    expect send("ann", "study clover") == "Clover doesn't know what to expect of ann yet.\n"
    expect send("ann", "ranks") == "Apprentice  Tamed   Trust\nann         0 of 6  3\n"
    expect send("ann", "trials") == no_scores
    expect score("ann", 1) == "ann scores 1 in a trial on Clover. A paddock record!"
    expect send("ann", "study clover").contains("11  10  10")
  })
}
