// Commands that run at the same time act as if they took turns.
import tasks
import server/scenarios { check_concurrent, run_command }
import ../saves { Guest }
import ./faults { expect_guest_in_one_place, owners, recover_and_check, recover_copy }
import ./fixtures { with_copies, with_example, write_laptop, write_second_guest }
import ./helpers {
  account_in, catching_up, guest_in, merge_command, paid_gems, preview_command, recover_command,
  rival_command, write_guest,
}

table Concurrent | arguments: Str {
  merge          | merge_command
  rival          | rival_command
  other_guest    | "merge second account --rules rules.json"
  recover        | recover_command
  preview        | preview_command
}

test "two commands at once act as if one ran after the other" with scenarios {
  with_example(() => {
    write_guest("second", Guest { ..guest_in("guest"), id: "second" })
    check_concurrent(merge_command, each(Concurrent.all).arguments, busy: ["is in use"])
  })
}

test "of two accounts that race for a guest and a recovery, one account wins" with scenarios {
  with_example(() => {
    commands = [merge_command, recover_command, rival_command]
    _ = simulate(() => tasks.map_index(3, index => run_command(commands[index])))
    expect_guest_in_one_place()
    _ = run_command(merge_command)
    _ = run_command(rival_command)
    expect owners().size == 1
  })
}

test "whatever fails, two guests that join one account at once are each in or out" with scenarios {
  with_example(() => {
    write_second_guest()
    (first, second) = (guest_in("guest"), guest_in("second"))
    commands = [merge_command, "merge second account --rules rules.json"]
    runs = simulate(() => tasks.map_index(2, index => run_command(commands[index])))

    has_first = recover_and_check("guest", first)
    has_second = recover_and_check("second", second)
    expect has_first or runs[0].exit_code != 0
    expect has_second or runs[1].exit_code != 0

    // The first guest brings 80 gems and a refund of 100, and the second brings 80.
    brought = (if has_first { 180 } else { 0 }) + if has_second { 80 } else { 0 }
    expect account_in("account").progress.balances["gems"].paid == 20 + brought
  })
}

test "a catch-up at the same time as another command acts as if they took turns" with scenarios {
  with_copies(() => {
    write_laptop()
    other = each(
      catching_up("tablet"),
      catching_up("laptop"),
      catching_up("phone"),
      "recover tablet account",
      "merge tablet eero --rules rules.json",
    )
    check_concurrent(catching_up("tablet"), other, busy: ["is in use"])
  })
}

test "whatever fails, copies that catch up at once credit each receipt once" with scenarios {
  set_time_limit(120s)
  with_copies(() => {
    write_laptop()
    copies = ["tablet", "laptop"]
    before = copies.map(folder => guest_in(folder))
    _ = simulate(() => tasks.map_index(2, index => run_command(catching_up(copies[index]))))
    for index, folder in copies { recover_copy(folder, before[index]) }
    for folder in copies { expect run_command(catching_up(folder)).exit_code == 0 }
    expect paid_gems() == 100 + 3 * 80 + 100
  })
}
