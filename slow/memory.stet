// A burst from every keyboard while 222 `V` boxes listen, with the least memory that the hub
// accepts. A test's build takes over a minute, so this isn't in test/. After `stet build`, run:
//
//     PROGRAM=tmp/main PORT=9000 stet run slow/memory.stet
import settings
import ../test/hub_process
import ../test/memory

fn main() {
  port = settings.port("PORT") else panic("PORT isn't set")
  hub = hub_process.start_with_least_memory(port)
  memory.check_burst(port, keyboard_count: 32, v_box_count: 222, patience: 20m)
  hub_process.stop(hub)
}
