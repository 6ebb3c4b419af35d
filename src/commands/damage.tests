// A damaged file is refused, and gives no totals.
import server/scenarios { read_file_bytes, run_command, write_file }
import ../block
import ../main { v1_league, refusal, with_league, with_machine }
import ../plain_archive { file_of, v1_file_of }
import ../samples

test "a file that's missing, foreign or damaged is refused" with scenarios {
  with_league(() => {
    expect run_command("actions x") == refusal(1, "\"x\": no such file or folder")
    write_file("notes", "not a file of seasons\n")
    expect run_command("actions notes")
      == refusal(1, "that isn't a file of seasons, which `plays make` writes")

    whole = read_file_bytes("league") else panic("it was saved")
    cut_or_added_to = refusal(1, "the file is damaged: it's been cut short, or added to")
    for size in [8, 16, 20, 24, whole.size - 1] {
      write_file("damaged", whole[..size])
      expect run_command("actions damaged") == cut_or_added_to
    }

    // These are in the number of seasons, the first block's season, size and checksum, and the
    // number of blocks.
    entries = whole.size - 52
    for (at, byte) in [
      (8, 1),
      (8, 3),
      (15, 255),
      (entries, 2),
      (entries + 14, 1),
      (entries + 15, 255),
      (entries + 16, 0),
      (entries + 40, 1),
      (entries + 47, 255),
    ] {
      var changed = copy whole
      changed[at] = u8(byte)
      write_file("damaged", changed)
      expect run_command("actions damaged") == cut_or_added_to
    }

    var flipped = copy whole
    flipped[whole.size - 100] ^= 1
    write_file("damaged", flipped)
    expect run_command("actions damaged") == refusal(1, "the file is damaged, in season 2")
    expect run_command("find damaged pass") == refusal(1, "the file is damaged, in season 2")

    // The first season has been printed by the time that the second is read, but no totals are.
    partial = run_command("find damaged pass --all")
    expect partial.exit_code == 1 and not partial.stdout.contains("Matching")
  })
}

test "a v1 file that's damaged is refused" with scenarios {
  with_machine(() => {
    cut_or_added_to = refusal(1, "the file is damaged: it's been cut short, or added to")
    for size in [8, 16, 20, 24, v1_league.size - 1] {
      write_file("v1", v1_league[..size])
      expect run_command("actions v1") == cut_or_added_to
    }

    // These are in the number of seasons, and in the first season's size.
    for (at, byte) in [(8, 1), (8, 3), (15, 255), (22, 1), (23, 255)] {
      var changed = copy v1_league
      changed[at] = u8(byte)
      write_file("v1", changed)
      expect run_command("actions v1") == cut_or_added_to
    }

    var flipped = copy v1_league
    flipped[flipped.size - 100] ^= 1
    write_file("v1", flipped)
    expect run_command("find v1 pass") == refusal(1, "the file is damaged, in season 2")
  })
}

test "a block that's been copied over another season's is refused" with scenarios {
  with_league(() => {
    // Most seasons of two games are one block of this size, and these two are.
    size = 5504
    expect run_command("make other --seasons 2 --games 2").exit_code == 0
    whole = read_file_bytes("other") else panic("it was saved")
    expect block.decode(whole[64 + size..][..size]) is not none

    write_file("damaged", concat([whole[..64 + size], whole[64..][..size], whole[64 + 2 * size..]]))
    expect run_command("find damaged pass") == refusal(1, "the file is damaged, in season 2")
  })
}

test "no row is printed from a season that has a damaged, missing or misplaced block"
    with scenarios {
  blocks = samples.blocks_of(samples.season_of("pass@0 | pass@10 | pass@20"), 1)
  var flipped = copy blocks[2]
  flipped[0] ^= 4
  damaged: List<List<List<u8>>> = [
    [blocks[0], blocks[1], flipped],
    [blocks[0], blocks[2]],
    [blocks[0], blocks[2], blocks[1]],
    [blocks[1]],
  ]

  with_machine(() => {
    for season in damaged {
      write_file("damaged", file_of([blocks, season, season]))
      refused = refusal(1, "the file is damaged, in season 2")
      expect run_command("find damaged pass") == refused
      expect run_command("show damaged 2") == refused

      partial = run_command("find damaged pass --all")
      expect partial.exit_code == 1 and partial.stderr == refused.stderr
      expect partial.stdout.lines()[1..].map(line => line.trim()[..1]) == ["1", "1", "1"]
    }
  })
}

test "a flipped bit in any byte of a file is refused, in any format" with scenarios {
  set_time_limit(120s)
  seasons = ["pass@0 made_two@3", "pass@7"].map(text => samples.season_of(text))
  blocks = seasons.map(season => samples.blocks_of(season))
  imported = seasons.map(season => samples.imported_blocks_of(samples.as_played(season)))
  file = each(
    file_of(blocks),
    file_of(blocks, version: 2),
    v1_file_of(seasons),
    file_of(imported, version: 4),
  )
  command = each("find league pass", "find league pass --all")
  with_machine(() => {
    write_file("league", file)
    expect run_command(command).stdout.contains("Matching possessions: 2 of 2")
    for at in 0..file.size {
      var changed = copy file
      changed[at] ^= u8(1) << (at % 8)
      write_file("league", changed)
      outcome = run_command(command)
      expect outcome.exit_code == 1 and not outcome.stdout.contains("Matching")
    }
  })
}
