// The health check.
import server/scenarios { anonymous, set_disk_fault }
import ./helpers { log_in, new_host, register, with_server }

test "the health check gets 200 even while nothing can be saved" with scenarios {
  with_server(() => {
    web = new_host(log_in(), "web")
    set_disk_fault(:full)
    expect register(web, "pod", "root").status() == 507
    expect anonymous().get("/healthz").status() == 200
  })
}
