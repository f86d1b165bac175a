// What the command leaves in its folder, whatever goes wrong as it saves.
import server/scenarios { CommandResult, check_concurrent, main_host, read_file, run_command }
import ./main { kite, saved, with_files }

fn with_kite(scene: fn()) { with_files([("kite.txt", kite)], scene) }

test "the file of patterns is never overwritten" with scenarios {
  with_files([("key.svg", kite)], () => {
    expect run_command("key.svg -o . --seed 1")
      == CommandResult { exit_code: 2, stderr: "constellation: saving would overwrite key.svg\n" }
    expect saved("key.svg") == kite
  })
}

test "a folder that can't be made is reported" with scenarios {
  with_files([("taken", "This is a file.\n")], () => {
    outcome = run_command("-o taken --seed 1 {each("", "--field 0")}")
    expect outcome.exit_code == 3 and outcome.stdout == "" and outcome.stderr.contains("taken")
    expect main_host().edit_disk(disk => disk.files.keys()) == ["taken"]
    expect saved("taken") == "This is a file.\n"
  })
}

test "two runs that save in one folder leave a sky and a key that belong together" (
  is_swapped: Bool,
) with scenarios {
  (first, second) = if is_swapped { (2, 1) } else { (1, 2) }
  small = "kite.txt -o out --decoys 0 --field 0"
  with_kite(() => check_concurrent("{small} --seed {first}", "{small} --seed {second}"))
}

test "a run that's cut short never leaves a sky with the wrong key" with scenarios {
  small = "kite.txt --decoys 0 --field 0"
  with_kite(() => {
    for arguments in ["-o old --seed 1", "-o new --seed 2", "-o out --seed 1"] {
      expect run_command("{small} {arguments}").exit_code == 0
    }

    outcome = simulate(() => run_command("{small} -o out --seed 2"))
    sky = saved("out/sky.svg")
    origin = if sky == saved("old/sky.svg") { "old" } else { "new" }
    expect sky == saved("{origin}/sky.svg")

    key = read_file("out/key.svg")
    expect key is none or key == saved("{origin}/key.svg")
    if outcome.exit_code == 0 { expect origin == "new" and key is not none }

    // What it left behind doesn't stop the next run.
    expect run_command("{small} -o out --seed 2").exit_code == 0
    expect saved("out/key.svg") == saved("new/key.svg")
  })
}

test "a refusal leaves an earlier sky and key as they were" with scenarios {
  with_files([("kite.txt", kite), ("twice.txt", "{kite}Another {kite}")], () => {
    expect run_command("kite.txt -o out --seed 1").exit_code == 0
    earlier = (saved("out/sky.svg"), saved("out/key.svg"))
    expect run_command("twice.txt -o out --seed 1").exit_code == 1
    expect (saved("out/sky.svg"), saved("out/key.svg")) == earlier
  })
}

test "a full disk leaves an earlier sky its key" with scenarios {
  with_kite(() => {
    expect run_command("kite.txt -o out --seed 1").exit_code == 0
    earlier = (saved("out/sky.svg"), saved("out/key.svg"))
    main_host().edit_disk(disk => { disk.free_bytes = 0 })
    expect run_command("kite.txt -o out --seed 2").exit_code == 3
    expect read_file("out/sky.svg") == earlier.0 and read_file("out/key.svg") == earlier.1
  })
}

type DiskLimit = free_bytes(Int) | file_size(Int) | denied(Text)

test "wherever the disk refuses a write, the folder is left with one whole puzzle" with scenarios {
  limits = List.filled_by(50, i => DiskLimit.free_bytes(500 * i))
    + List.filled_by(25, i => DiskLimit.file_size(500 * i))
    + [DiskLimit.denied("out/sky.svg"), :denied("out/key.svg")]
  limit = each(limits)
  small = "kite.txt --decoys 0 --field 0"
  with_kite(() => {
    for arguments in ["-o old --seed 1", "-o new --seed 2", "-o out --seed 1"] {
      expect run_command("{small} {arguments}").exit_code == 0
    }

    (sky_size, key_size) = (saved("new/sky.svg").size, saved("new/key.svg").size)
    has_room = match limit {
      :free_bytes(bytes) => bytes >= sky_size + key_size
      :file_size(bytes) => bytes >= max(sky_size, key_size)
      :denied(_) => false
    }

    main_host().edit_disk(disk => {
      match limit {
        :free_bytes(bytes) => disk.free_bytes = bytes
        :file_size(bytes) => disk.max_file_size = bytes
        :denied(path) => disk.denied = [path]
      }
    })

    exit_code = run_command("{small} -o out --seed 2").exit_code
    expect exit_code == 0 or (exit_code == 3 and not has_room)
    origin = if exit_code == 0 { "new" } else { "old" }
    expect read_file("out/key.svg") == saved("{origin}/key.svg")
    expect read_file("out/sky.svg") == saved("{origin}/sky.svg")
    paths = main_host().edit_disk(disk => disk.files.keys())
    expect paths.count(path => path.starts_with("out/")) == 2
  })
}
