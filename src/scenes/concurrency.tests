// Two commands at once.
import server/scenarios { check_concurrent }
import ./helpers { under_old_firmware, with_pad }

table Concurrent | arguments: Str {
  noise          | "bank change pad 'noise 500'"
  drive          | "bank change pad 'drive 700'"
  dismiss        | "bank dismiss pad"
  startup        | "bank startup"
  load           | "bank load pad"
  earlier        | "bank earlier pad"
}

test "two commands at once act as if one ran after the other" (
  first: Concurrent,
  second: Concurrent,
) with scenarios {
  with_pad(() => {
    under_old_firmware(["change pad 'cutoff 3' 'route 1 lfo shape 2'"])
    check_concurrent(first.arguments, second.arguments, reads: [
      "bank load pad", "bank old load pad", "bank earlier pad", "bank earlier pad 2",
    ])
  })
}

test "two commands that meet new names at once act as if one ran after the other" with scenarios {
  set_time_limit(120s)
  with_pad(() => {
    under_old_firmware(["rename pad warm", "copy warm bright", "change bright 'noise 10'"])
    first = each("startup", "inherit bright warm", "load warm")
    second = each("startup", "change warm 'drive 5'", "inherit warm bright", "load pad")
    check_concurrent("bank {first}", "bank {second}", reads: [
      "bank load warm",
      "bank load bright",
      "bank earlier bright",
    ])
  })
}

test "a delete and another command at once act as if one ran after the other" with scenarios {
  set_time_limit(120s)
  with_pad(() => {
    under_old_firmware(["copy pad warm", "change pad 'noise 10'"])
    other = each("delete pad", "startup", "change pad 'drive 5'", "inherit warm pad", "load pad")
    check_concurrent("bank delete pad", "bank {other}", reads: [
      "bank load pad",
      "bank old load pad",
      "bank load warm",
    ])
  })
}
