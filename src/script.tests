test parse_line {
  ""                         => none
  "  # a comment"            => none
  "log  Pump #2:  new seal " => :log("Pump #2:  new seal")
  "log\tlog"                 => :log("log")
  "crash A"                  => :crash(:server(:a))
  "restart device"           => :restart(:device)
  "replace A"                => :replace(:server(:a))
  "replace b"                => :replace(:server(:b))
  "replace DEVICE"           => :replace(:device)
  "cut a  b"                 => :cut(:server(:a), :server(:b))
  "heal device B"            => :heal(:device, :server(:b))
  "loss 100%"                => :loss(100)
  "duplicates 0"             => :duplicates(0)
  "delay 1"                  => :delay(1)
  "delay 10000"              => :delay(10_000)
  "wait 4294967295"          => :wait(4_294_967_295)
  "settle"                   => :settle
}

test "a line that isn't a step is refused, with the reason" {
  expect parse_line([0xff]) fails :not_utf8
  expect parse_line("explode A") fails :unknown_step
  expect parse_line("log ") fails :no_entry
  expect parse_line(each("crash", "crash desk", "restart A B")) fails :bad_machine
  expect parse_line(each("replace", "replace desk", "replace C", "replace A B")) fails :bad_machine
  expect parse_line(each("cut A", "cut A a", "heal A B device")) fails :bad_link
  expect parse_line(each("loss 101", "loss -1", "duplicates half")) fails :bad_percent
  expect parse_line(each("delay 0", "delay 10001", "delay 4294967296")) fails :bad_delay
  expect parse_line(each("wait", "wait -1", "wait 4294967296")) fails :bad_wait
  expect parse_line("settle down") fails :extra_words
}

test "a step is written as it's read" {
  line = each(
    "crash A",
    "restart device",
    "replace B",
    "replace device",
    "cut B device",
    "heal A B",
    "loss 30%",
    "duplicates 5%",
    "delay 9",
    "wait 0",
    "log Pump 2",
    "settle",
  )
  expect parse_line(line).map(step => line_of(step)) == line
}
