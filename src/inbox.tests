const truck = Client { name: "truck-1", role: :truck }
const site = Client { name: "site-kim", role: :site }

fn Rack.leave_command(edit self, client: Client, command: Command) {
  id = @open(client)
  @add(id, :request(:command(command)), 0)
  @abandon(id)
}

test "the commands that one client has left behind don't hold up another's" {
  var rack = Rack {}
  for _ in 0..1_000 { rack.leave_command(truck, :arrive("101")) }
  rack.leave_command(site, :stop("slab"))
  senders = List.filled_by(1_002, _ => rack.take_job()?.inbox.client)
  expect senders[..3] == [truck, site, truck]
  expect senders.count(sender => sender == truck) == 1_000
}

test "a client has room for 20,000 lines, whichever connections they came on" {
  var rack = Rack {}
  for _ in 0..19_999 { rack.leave_command(truck, :arrive("101")) }
  id = rack.open(truck)
  expect rack.has_room(id)
  rack.add(id, :request(:time), 0)
  expect not rack.has_room(id)

  other = rack.open(site)
  expect rack.has_room(other)
  rack.finish(rack.take_job() else panic("they're all due"), :saved)
  expect rack.has_room(id)
}
