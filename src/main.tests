// These tests run the real main on a simulated machine.
import server/scenarios { CommandResult, run_command }

fn with_tool(scene: fn()) { scenarios.run(main, autostart: false, scene) }

fn printed(exit_code: Int, lines: [Str]) -> CommandResult {
  CommandResult { exit_code, stdout: lines.join("\n") + "\n" }
}

// In the lines of a table, | stands for a tab.
fn tabled(exit_code: Int, lines: [Str]) -> CommandResult {
  text = "k|start|outcome|steps|odd|peak|at|record\n" + lines.join("\n") + "\n"
  CommandResult { exit_code, stdout: text.replace("|", "\t") }
}

fn refused(message: Str) -> CommandResult {
  CommandResult { exit_code: 2, stderr: "hailstone: {message}\n" }
}

// Single flights

test "a flight that reaches 1" with scenarios {
  with_tool(() => {
    expect run_command("27") == printed(0, [
      "start:   27",
      "rule:    3n+1",
      "outcome: reached 1",
      "steps:   111 (41 odd, 70 even)",
      "peak:    9232 at step 77",
    ])
  })
}

test "a flight that climbs out of 512 bits, and comes back to reach 1" with scenarios {
  with_tool(() => {
    expect run_command("2^512-1") == printed(0, [
      "start:   13407807929942597099...69946433649006084095 (155 digits)",
      "rule:    3n+1",
      "outcome: reached 1",
      "steps:   6941 (2487 odd, 4454 even)",
      "peak:    38646699664577830210...71765990544873082880 (245 digits) at step 1023",
    ])
  })
}

test "a flight that falls into a cycle" with scenarios {
  with_tool(() => {
    expect run_command("5 -m 5") == printed(0, [
      "start:   5",
      "rule:    5n+1",
      "outcome: a cycle of 10 steps, whose smallest number is 13",
      "entry:   26 at step 1",
      "steps:   11 (4 odd, 7 even)",
      "peak:    416 at step 7",
    ])
  })
}

test "a flight that hits its limit is only called unfinished" with scenarios {
  with_tool(() => {
    expect run_command("7 --multiplier 5 --limit 6") == printed(1, [
      "start:   7",
      "rule:    5n+1",
      "outcome: unfinished, stopped at the step limit",
      "last:    116",
      "steps:   6 (3 odd, 3 even)",
      "peak:    116 at step 6",
    ])
  })
}

test "a long start's cycle is reported if the limit allows the step that closes it" with scenarios {
  with_tool(() => {
    expect run_command("0xd*2^600 -m 5 -l 605") == printed(0, [
      "start:   53943702395452908460...63444219623807909888 (182 digits)",
      "rule:    5n+1",
      "outcome: a cycle of 10 steps, whose smallest number is 13",
      "entry:   416 at step 595",
      "steps:   605 (3 odd, 602 even)",
      "peak:    53943702395452908460...63444219623807909888 (182 digits) at step 0",
    ])

    expect run_command("0xd*2^600 -m 5 -l 604") == printed(1, [
      "start:   53943702395452908460...63444219623807909888 (182 digits)",
      "rule:    5n+1",
      "outcome: unfinished, stopped at the step limit",
      "last:    83",
      "steps:   604 (2 odd, 602 even)",
      "peak:    53943702395452908460...63444219623807909888 (182 digits) at step 0",
    ])
  })
}

test "the default limit is a million steps, and 50 for each bit of the start" with scenarios {
  with_tool(() => {
    expect run_command("7 --multiplier 5") == printed(1, [
      "start:   7",
      "rule:    5n+1",
      "outcome: unfinished, stopped at the step limit",
      "last:    53188139488544624771...95392692738290040698 (32064 digits)",
      "steps:   1000150 (333138 odd, 667012 even)",
      "peak:    21880331480959045283...17732032476912240416 (32071 digits) at step 999942",
    ])

    expect run_command("7*2^998 -m 5").stdout.contains("steps:   1050050 (")
  })
}

test "the start may be a formula, or come from standard input" with scenarios {
  with_tool(() => {
    expect run_command("2^5-5") == run_command("27")
    expect run_command("-", input: "27\n") == run_command("27")
    expect run_command("-").exit_code == 2
  })
}

// Drops

test "a flight may stop at its drop, even on the last step that's allowed" with scenarios {
  with_tool(() => {
    expect run_command(each("27 --until-drop", "27 --until-drop --limit 96")) == printed(0, [
      "start:   27",
      "rule:    3n+1",
      "outcome: dropped below its start",
      "last:    23",
      "steps:   96 (37 odd, 59 even)",
      "peak:    9232 at step 77",
    ])
  })
}

test "a flight that hasn't dropped by its limit is unfinished" with scenarios {
  with_tool(() => {
    expect run_command("27 --until-drop --limit 95") == printed(1, [
      "start:   27",
      "rule:    3n+1",
      "outcome: unfinished, stopped at the step limit",
      "last:    46",
      "steps:   95 (37 odd, 58 even)",
      "peak:    9232 at step 77",
    ])
  })
}

test "a start of 2 drops, and a start of 1 reaches 1" with scenarios {
  with_tool(() => {
    expect run_command("1 --until-drop") == run_command("1")
    expect run_command("2 --until-drop") == printed(0, [
      "start:   2",
      "rule:    3n+1",
      "outcome: dropped below its start",
      "last:    1",
      "steps:   1 (0 odd, 1 even)",
      "peak:    2 at step 0",
    ])
  })
}

test "coming back to the start isn't a drop" with scenarios {
  with_tool(() => {
    expect run_command("13 -m 5 --until-drop") == printed(0, [
      "start:   13",
      "rule:    5n+1",
      "outcome: a cycle of 10 steps, whose smallest number is 13",
      "entry:   13 at step 0",
      "steps:   10 (3 odd, 7 even)",
      "peak:    416 at step 5",
    ])
  })
}

// How numbers are shown

test "a long number is abridged, unless it's asked for in full" with scenarios {
  with_tool(() => {
    expect run_command("2^300") == printed(0, [
      "start:   20370359763344860862...99763336706183397376 (91 digits)",
      "rule:    3n+1",
      "outcome: reached 1",
      "steps:   300 (0 odd, 300 even)",
      "peak:    20370359763344860862...99763336706183397376 (91 digits) at step 0",
    ])

    digits = "1" + "0".repeat(100)
    expect run_command("10^100 --full --limit 0") == printed(1, [
      "start:   {digits}",
      "rule:    3n+1",
      "outcome: unfinished, stopped at the step limit",
      "last:    {digits}",
      "steps:   0 (0 odd, 0 even)",
      "peak:    {digits} at step 0",
    ])
  })
}

test "a long drop is abridged, unless it's asked for in full" with scenarios {
  (flag, start, last) = each<(Text, Text, Text)>(
    (
      "",
      "10000000000000000000...00000000000000000000 (101 digits)",
      "50000000000000000000...00000000000000000000 (100 digits)",
    ),
    (" --full", "1" + "0".repeat(100), "5" + "0".repeat(99)),
  )

  with_tool(() => {
    expect run_command("10^100 --until-drop{flag}") == printed(0, [
      "start:   {start}",
      "rule:    3n+1",
      "outcome: dropped below its start",
      "last:    {last}",
      "steps:   1 (0 odd, 1 even)",
      "peak:    {start} at step 0",
    ])
  })
}

test "a start is shown in full the same way, however it was written" with scenarios {
  with_tool(() => {
    expect run_command("- --full", input: each(" 00270\n", "0x10e", "27*10")) == run_command("270")
    expect run_command("013 -m 5 --full") == run_command("13 -m 5")
  })
}

test "a long numeral is shown in full without its spaces and leading zeros" with scenarios {
  digits = "1" + "0".repeat(69) + "7"
  with_tool(() => {
    expect run_command("- --full --limit 0", input: " 00{digits}\n") == printed(1, [
      "start:   {digits}",
      "rule:    3n+1",
      "outcome: unfinished, stopped at the step limit",
      "last:    {digits}",
      "steps:   0 (0 odd, 0 even)",
      "peak:    {digits} at step 0",
    ])
  })
}

// Those reuse the start's digits, and are put back among the others afterward.
test "a cycle's numbers are shown rightly, whichever of them equal the start" with scenarios {
  (start, entry, steps, peak) = each(
    (13, "13 at step 0", "10 (3 odd, 7 even)", "416 at step 5"),
    (416, "416 at step 0", "10 (3 odd, 7 even)", "416 at step 0"),
    (66, "66 at step 0", "10 (3 odd, 7 even)", "416 at step 4"),
    (832, "416 at step 1", "11 (3 odd, 8 even)", "832 at step 0"),
  )

  command = each("{start} -m 5", "{start} -m 5 --full", "{start}+0 -m 5 --full")
  with_tool(() => {
    expect run_command(command) == printed(0, [
      "start:   {start}",
      "rule:    5n+1",
      "outcome: a cycle of 10 steps, whose smallest number is 13",
      "entry:   {entry}",
      "steps:   {steps}",
      "peak:    {peak}",
    ])
  })
}

// Surveys

test "a survey has a row for each start that's above 0" with scenarios {
  with_tool(() => {
    expect run_command("2*k-1 --over 0..4 -m 5 --limit 100") == tabled(1, [
      "1|1|reached 1|0|0|1|0|steps,peak",
      "2|3|reached 1|5|1|16|1|steps,peak",
      "3|5|cycle 13|11|4|416|7|-",
      "4|7|unfinished|100|36|39788416|74|-",
      "# reached 1: 2, first at k=1",
      "# cycle 13 (10 steps): 1, first at k=3",
      "# unfinished: 1, first at k=4",
      "# skipped: 1, first at k=0",
    ])
  })
}

test "a survey of 2^k-1" with scenarios {
  with_tool(() => {
    expect run_command("2^k-1 --over 0..8") == tabled(0, [
      "1|1|reached 1|0|0|1|0|steps,peak",
      "2|3|reached 1|7|2|16|3|steps,peak",
      "3|7|reached 1|16|5|52|5|steps,peak",
      "4|15|reached 1|17|5|160|7|steps,peak",
      "5|31|reached 1|106|39|9232|72|steps,peak",
      "6|63|reached 1|107|39|9232|73|steps",
      "7|127|reached 1|46|15|4372|13|-",
      "8|255|reached 1|47|15|13120|15|peak",
      "# reached 1: 8, first at k=1",
      "# skipped: 1, first at k=0",
    ])
  })
}

test "a survey with every kind of outcome" with scenarios {
  with_tool(() => {
    expect run_command("k --over 0..19 -m 5 --limit 100") == tabled(1, [
      "1|1|reached 1|0|0|1|0|steps,peak",
      "2|2|reached 1|1|0|2|0|steps,peak",
      "3|3|reached 1|5|1|16|1|steps,peak",
      "4|4|reached 1|2|0|4|0|-",
      "5|5|cycle 13|11|4|416|7|-",
      "6|6|reached 1|6|1|16|2|steps",
      "7|7|unfinished|100|36|39788416|74|-",
      "8|8|reached 1|3|0|8|0|-",
      "9|9|unfinished|100|36|39788416|71|-",
      "10|10|cycle 13|12|4|416|8|-",
      "11|11|unfinished|100|35|39788416|78|-",
      "12|12|reached 1|7|1|16|3|steps?",
      "13|13|cycle 13|10|3|416|5|-",
      "14|14|unfinished|100|36|39788416|75|-",
      "15|15|reached 1|14|3|96|4|steps,peak?",
      "16|16|reached 1|4|0|16|0|-",
      "17|17|cycle 17|10|3|216|3|-",
      "18|18|unfinished|100|36|39788416|72|-",
      "19|19|reached 1|11|2|96|1|-",
      "# reached 1: 10, first at k=1",
      "# cycle 13 (10 steps): 3, first at k=5",
      "# cycle 17 (10 steps): 1, first at k=17",
      "# unfinished: 5, first at k=7",
      "# skipped: 1, first at k=0",
    ])
  })
}

test "a survey under 181n+1 finds the cycles that close on the last allowed step" with scenarios {
  with_tool(() => {
    expect run_command("k --over 26..36 -m 181 -l 17") == tabled(1, [
      "26|26|unfinished|17|6|446582229798|17|-",
      "27|27|cycle 27|17|2|110592|5|-",
      "28|28|unfinished|17|5|2658099574|16|-",
      "29|29|unfinished|17|7|180273429426598|17|-",
      "30|30|unfinished|17|7|373048125616146|16|-",
      "31|31|unfinished|17|5|2941059408|16|-",
      "32|32|reached 1|5|0|32|0|steps,peak?",
      "33|33|unfinished|17|6|1133336759318|16|-",
      "34|34|unfinished|17|5|3226151784|16|-",
      "35|35|cycle 35|17|2|17920|8|-",
      "36|36|unfinished|17|6|1236925446346|16|-",
      "# reached 1: 1, first at k=32",
      "# cycle 27 (17 steps): 1, first at k=27",
      "# cycle 35 (17 steps): 1, first at k=35",
      "# unfinished: 8, first at k=26",
    ])
  })
}

test "a survey's formula may mix terms with and without k" with scenarios {
  with_tool(() => {
    expect run_command("- --over 0..5", input: "2^70 - 3*k^2*5^28 + 0x10*k - 1") == tabled(0, [
      "0|1180591620717411303423|reached 1|931|333|5006311009986483202631143972171696|139|steps,peak",
      "1|1068832911763553881564|reached 1|339|104|1803655538600997175144|7|-",
      "2|733556784901981615955|reached 1|509|170|6266752689768100758196|15|-",
      "3|174763240132694506596|reached 1|592|203|314929033404403012720|25|-",
      "# reached 1: 4, first at k=0",
      "# skipped: 2, first at k=4",
    ])
  })
}

test "a survey may have no rows, and cycles alone set no records" with scenarios {
  with_tool(() => {
    expect run_command("k-9 --over 3..9") == tabled(0, ["# skipped: 7, first at k=3"])
    expect run_command("21-4*k --over 1..2 -m 5 --records") == tabled(0, [
      "# cycle 13 (10 steps): 1, first at k=2",
      "# cycle 17 (10 steps): 1, first at k=1",
    ])
  })
}

test "a survey's formula may come from standard input, and long numbers are abridged"
    with scenarios {
  (near, size) = ("10715086071862673209...24386837205668069", " (302 digits)")
  with_tool(() => {
    expect run_command("- --over 0..9", input: "2^1000 + k\n") == tabled(0, [
      "0|{near}376{size}|reached 1|1000|0|{near}376{size}|0|steps,peak",
      "1|{near}377{size}|reached 1|7248|2417|"
        + "32145258215588019628...73160511617004208132{size}|1|steps,peak",
      "2|{near}378{size}|reached 1|7248|2417|"
        + "16072629107794009814...36580255808502104068{size}|2|-",
      "3|{near}379{size}|reached 1|7248|2417|"
        + "48217887323382029442...09740767425506312208{size}|3|peak",
      "4|{near}380{size}|reached 1|7248|2417|{near}380{size}|0|-",
      "5|{near}381{size}|reached 1|7248|2417|"
        + "32145258215588019628...73160511617004208144{size}|1|-",
      "6|{near}382{size}|reached 1|7248|2417|"
        + "24108943661691014721...04870383712753156112{size}|4|-",
      "7|{near}383{size}|reached 1|7248|2417|"
        + "72326830985073044164...14611151138259468340{size}|5|peak",
      "8|{near}384{size}|reached 1|7248|2417|{near}384{size}|0|-",
      "9|{near}385{size}|reached 1|7248|2417|"
        + "54245123238804783123...10958363353694601268{size}|8|-",
      "# reached 1: 10, first at k=0",
    ])
  })
}

test "a survey may end at the largest k, and show every digit" with scenarios {
  range = "18446744073709551614..18446744073709551615"
  with_tool(() => {
    expect run_command("k*k*k*k-k --over {range} --full") == tabled(0, [
      "18446744073709551614"
        + "|115792089237316195373354171125594461750750446086081755833150988476130875408402"
        + "|reached 1|1621|528"
        + "|293098725881956619538802745661660981306587066655394444452663439580206278377524"
        + "|9|steps,peak",
      "18446744073709551615"
        + "|115792089237316195398462578067141184799968521174335529155736176154279053099010"
        + "|reached 1|1771|586"
        + "|173688133855974293097693867100711777199952781761503293733604264231418579648516"
        + "|2|steps",
      "# reached 1: 2, first at k=18446744073709551614",
    ])
  })
}

test "a survey may straddle an enormous power of 10" with scenarios {
  with_tool(() => {
    expect run_command("10^1000000+3*k-9 --over 0..6 --until-drop") == tabled(0, [
      "0|99999999999999999999...99999999999999999991 (1000000 digits)|dropped|8|3|67499999999999999999...99999999999999999944 (1000001 digits)|5|steps,peak",
      "1|99999999999999999999...99999999999999999994 (1000000 digits)|dropped|1|0|99999999999999999999...99999999999999999994 (1000000 digits)|0|-",
      "2|99999999999999999999...99999999999999999997 (1000000 digits)|dropped|3|1|29999999999999999999...99999999999999999992 (1000001 digits)|1|-",
      "3|10000000000000000000...00000000000000000000 (1000001 digits)|dropped|1|0|10000000000000000000...00000000000000000000 (1000001 digits)|0|-",
      "4|10000000000000000000...00000000000000000003 (1000001 digits)|dropped|6|2|45000000000000000000...00000000000000000016 (1000001 digits)|3|-",
      "5|10000000000000000000...00000000000000000006 (1000001 digits)|dropped|1|0|10000000000000000000...00000000000000000006 (1000001 digits)|0|-",
      "6|10000000000000000000...00000000000000000009 (1000001 digits)|dropped|3|1|30000000000000000000...00000000000000000028 (1000001 digits)|1|-",
      "# dropped: 7, first at k=0",
    ])
  })
}

// Surveys of records

test "records can be asked for alone, and are in doubt after an unfinished flight" with scenarios {
  with_tool(() => {
    expect run_command("k --over 24..260 --limit 111 --records") == tabled(1, [
      "24|24|reached 1|10|2|24|0|steps,peak",
      "25|25|reached 1|23|7|88|6|steps,peak",
      "27|27|reached 1|111|41|9232|77|steps,peak",
      "255|255|reached 1|47|15|13120|15|peak?",
      "# reached 1: 212, first at k=24",
      "# unfinished: 25, first at k=54",
    ])
  })
}

test "the records of the first ten thousand starts" with scenarios {
  with_tool(() => {
    expect run_command("k --over 1..10000 --records") == tabled(0, [
      "1|1|reached 1|0|0|1|0|steps,peak",
      "2|2|reached 1|1|0|2|0|steps,peak",
      "3|3|reached 1|7|2|16|3|steps,peak",
      "6|6|reached 1|8|2|16|4|steps",
      "7|7|reached 1|16|5|52|5|steps,peak",
      "9|9|reached 1|19|6|52|8|steps",
      "15|15|reached 1|17|5|160|7|peak",
      "18|18|reached 1|20|6|52|9|steps",
      "25|25|reached 1|23|7|88|6|steps",
      "27|27|reached 1|111|41|9232|77|steps,peak",
      "54|54|reached 1|112|41|9232|78|steps",
      "73|73|reached 1|115|42|9232|81|steps",
      "97|97|reached 1|118|43|9232|84|steps",
      "129|129|reached 1|121|44|9232|87|steps",
      "171|171|reached 1|124|45|9232|90|steps",
      "231|231|reached 1|127|46|9232|93|steps",
      "255|255|reached 1|47|15|13120|15|peak",
      "313|313|reached 1|130|47|9232|96|steps",
      "327|327|reached 1|143|52|9232|109|steps",
      "447|447|reached 1|97|34|39364|53|peak",
      "639|639|reached 1|131|47|41524|25|peak",
      "649|649|reached 1|144|52|9232|110|steps",
      "703|703|reached 1|170|62|250504|82|steps,peak",
      "871|871|reached 1|178|65|190996|31|steps",
      "1161|1161|reached 1|181|66|190996|34|steps",
      "1819|1819|reached 1|161|58|1276936|50|peak",
      "2223|2223|reached 1|182|66|250504|94|steps",
      "2463|2463|reached 1|208|76|250504|120|steps",
      "2919|2919|reached 1|216|79|250504|128|steps",
      "3711|3711|reached 1|237|87|481624|24|steps",
      "4255|4255|reached 1|201|73|6810136|85|peak",
      "4591|4591|reached 1|170|61|8153620|59|peak",
      "6171|6171|reached 1|261|96|975400|78|steps",
      "9663|9663|reached 1|184|66|27114424|48|peak",
      "# reached 1: 10000, first at k=1",
    ])
  })
}

test "a survey under 5n+1, most of whose flights outgrow a word" with scenarios {
  with_tool(() => {
    expect run_command("k --over 1..20000 -m 5 -l 1000 --records") == tabled(1, [
      "1|1|reached 1|0|0|1|0|steps,peak",
      "2|2|reached 1|1|0|2|0|steps,peak",
      "3|3|reached 1|5|1|16|1|steps,peak",
      "6|6|reached 1|6|1|16|2|steps",
      "12|12|reached 1|7|1|16|3|steps?",
      "15|15|reached 1|14|3|96|4|steps,peak?",
      "30|30|reached 1|15|3|96|5|steps?",
      "51|51|reached 1|9|1|256|1|peak?",
      "60|60|reached 1|16|3|96|6|steps?",
      "65|65|reached 1|16|3|816|3|peak?",
      "97|97|reached 1|20|4|1216|3|steps,peak?",
      "137|137|reached 1|37|9|52416|18|steps,peak?",
      "175|175|reached 1|44|11|52416|25|steps?",
      "350|350|reached 1|45|11|52416|26|steps?",
      "700|700|reached 1|46|11|52416|27|steps?",
      "941|941|reached 1|73|19|448896|21|steps,peak?",
      "1882|1882|reached 1|74|19|448896|22|steps?",
      "3011|3011|reached 1|78|20|448896|26|steps?",
      "5565|5565|reached 1|142|39|14731616|75|steps,peak?",
      "5975|5975|reached 1|172|48|14731616|105|steps?",
      "9065|9065|reached 1|186|52|1787847216|102|steps,peak?",
      "18130|18130|reached 1|187|52|1787847216|103|steps?",
      "# reached 1: 385, first at k=1",
      "# cycle 13 (10 steps): 603, first at k=5",
      "# cycle 17 (10 steps): 133, first at k=17",
      "# unfinished: 18879, first at k=7",
    ])
  })
}

// Surveys of drops

test "in a survey, each flight is measured against its own start" with scenarios {
  with_tool(() => {
    expect run_command("k --over 0..9 --until-drop") == tabled(0, [
      "1|1|reached 1|0|0|1|0|steps,peak",
      "2|2|dropped|1|0|2|0|steps,peak",
      "3|3|dropped|6|2|16|3|steps,peak",
      "4|4|dropped|1|0|4|0|-",
      "5|5|dropped|3|1|16|1|-",
      "6|6|dropped|1|0|6|0|-",
      "7|7|dropped|11|4|52|5|steps,peak",
      "8|8|dropped|1|0|8|0|-",
      "9|9|dropped|3|1|28|1|-",
      "# reached 1: 1, first at k=1",
      "# dropped: 8, first at k=2",
      "# skipped: 1, first at k=0",
    ])
  })
}

test "drops come before the cycles in a summary" with scenarios {
  with_tool(() => {
    expect run_command("2*k-1 --over 0..10 -m 5 --limit 100 --until-drop") == tabled(1, [
      "1|1|reached 1|0|0|1|0|steps,peak",
      "2|3|dropped|4|1|16|1|steps,peak",
      "3|5|cycle 13|11|4|416|7|-",
      "4|7|unfinished|100|36|39788416|74|-",
      "5|9|unfinished|100|36|39788416|71|-",
      "6|11|dropped|4|1|56|1|peak?",
      "7|13|cycle 13|10|3|416|5|-",
      "8|15|dropped|7|2|96|4|steps,peak?",
      "9|17|cycle 17|10|3|216|3|-",
      "10|19|dropped|4|1|96|1|-",
      "# reached 1: 1, first at k=1",
      "# dropped: 4, first at k=2",
      "# cycle 13 (10 steps): 2, first at k=3",
      "# cycle 17 (10 steps): 1, first at k=9",
      "# unfinished: 2, first at k=4",
      "# skipped: 1, first at k=0",
    ])
  })
}

test "the stopping-time records of the first hundred thousand starts" with scenarios {
  with_tool(() => {
    expect run_command("k --over 1..100000 --until-drop --records") == tabled(0, [
      "1|1|reached 1|0|0|1|0|steps,peak",
      "2|2|dropped|1|0|2|0|steps,peak",
      "3|3|dropped|6|2|16|3|steps,peak",
      "7|7|dropped|11|4|52|5|steps,peak",
      "15|15|dropped|11|4|160|7|peak",
      "27|27|dropped|96|37|9232|77|steps,peak",
      "255|255|dropped|21|8|13120|15|peak",
      "447|447|dropped|65|25|39364|53|peak",
      "639|639|dropped|37|14|41524|25|peak",
      "703|703|dropped|132|51|250504|82|steps,peak",
      "1819|1819|dropped|99|38|1276936|50|peak",
      "4255|4255|dropped|114|44|6810136|85|peak",
      "4591|4591|dropped|106|41|8153620|59|peak",
      "9663|9663|dropped|88|34|27114424|48|peak",
      "10087|10087|dropped|171|66|2484916|36|steps",
      "20895|20895|dropped|117|45|50143264|87|peak",
      "26623|26623|dropped|106|41|106358020|63|peak",
      "31911|31911|dropped|96|37|121012864|76|peak",
      "35655|35655|dropped|220|85|41163712|132|steps",
      "60975|60975|dropped|207|80|593279152|116|peak",
      "77671|77671|dropped|171|66|1570824736|71|peak",
      "# reached 1: 1, first at k=1",
      "# dropped: 99999, first at k=2",
    ])
  })
}

test "a drop's record is in doubt after an unfinished flight" with scenarios {
  with_tool(() => {
    expect run_command("k --over 20..300 --limit 60 --until-drop --records") == tabled(1, [
      "20|20|dropped|1|0|20|0|steps,peak",
      "21|21|dropped|3|1|64|1|steps,peak",
      "23|23|dropped|8|3|160|5|steps,peak",
      "39|39|dropped|13|5|304|10|steps,peak?",
      "55|55|dropped|8|3|376|5|peak?",
      "79|79|dropped|13|5|808|7|peak?",
      "95|95|dropped|13|5|1456|9|peak?",
      "111|111|dropped|50|19|9232|35|steps,peak?",
      "255|255|dropped|21|8|13120|15|peak?",
      "# dropped: 273, first at k=20",
      "# unfinished: 8, first at k=27",
    ])
  })
}

// Refusals

test "a wrong command line is refused" with scenarios {
  with_tool(() => {
    expect run_command("0") == refused("START has to be above 0")
    expect run_command("-5")
      == refused("START has to be a whole number, or a formula such as 3*2^1000-1")
    expect run_command(each("2^k-1", "3^3000000000+k"))
      == refused("START has a k, which needs --over")
    expect run_command("7 -m 4") == refused("--multiplier: has to be odd (see --help)")
    expect run_command("7 -l -1") == refused("--limit: can't be negative (see --help)")
    expect run_command("7 -m -3").exit_code == 2
    expect run_command("7 -m 18446744073709551617").exit_code == 2
    expect run_command("").exit_code == 2
  })
}

test "a wrong survey is refused before anything is printed" with scenarios {
  with_tool(() => {
    expect run_command("27 --records") == refused("--records needs --over (see --help)")
    expect run_command("27 --over 1..5") == refused("START has to have a k, for --over")
    expect run_command("{each("2k", "2^k^60+2k")} --over 2..5")
      == refused("START has to be a whole number, or a formula such as 3*2^1000-1")
    expect run_command("k --over {each("5..1", "-1..5", "1..18446744073709551616")}")
      == refused("--over has to be A..B in decimal, with 0 <= A <= B < 2^64 (see --help)")
  })
}

test "a power that's too large stops a survey, which keeps its rows and has no summary"
    with scenarios {
  with_tool(() => {
    rows = tabled(2, ["0|2|reached 1|1|0|2|0|steps,peak", "1|3|reached 1|7|2|16|3|steps,peak"])
    stderr = "hailstone: at k=2, START has a power that's too large for any memory\n"
    expect run_command("2^k^60+1 --over 0..3") == CommandResult { ..rows, stderr }
  })
}

test "a power whose exponent would be enormous stops a survey at its k" with scenarios {
  with_tool(() => {
    long = "20035299304068464649...45587895905719156736 (19729 digits)"
    rows = tabled(2, [
      "1|1|reached 1|0|0|1|0|steps,peak",
      "2|{long}|reached 1|65536|0|{long}|0|steps,peak",
    ])

    stderr = "hailstone: at k=3, START has a power that's too large for any memory\n"
    expect run_command("k^k^k^k^k --over 0..3") == CommandResult { ..rows, stderr }
  })
}
