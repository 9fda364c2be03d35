// Sorts pins into connection groups.

// A pin is its position in the list that `group_pins` was given.
pub data Grouping { groups: List<List<Size>>, unconnected: List<Size> }

pub spec fn mentions(groups: [List<Size>], pin: Int) -> Int {
  groups.sum(group => group.count(each => each == pin))
}

// These are all the pins of this net, and no others.
pub spec fn is_whole_net(pins: [Size], nets: [Size], net: Int) -> Bool {
  (every pin in pins { pin < nets.size and nets[pin] == net })
    and every pin in 0..nets.size { nets[pin] != net or pins.has(pin) }
}

pub spec fn is_grouping_of(grouping: Grouping, nets: [Size]) -> Bool {
  // Every pin is in exactly one group, or is listed as unconnected.
  (every pin in 0..nets.size {
    mentions(grouping.groups, pin) + grouping.unconnected.count(each => each == pin) == 1
  })
    // A group is a whole net of two pins or more, and an unconnected pin has its net to itself.
    and (every group in grouping.groups {
      group.size >= 2 and group[0] < nets.size and is_whole_net(group, nets, nets[group[0]])
    })
    and every pin in grouping.unconnected {
      pin < nets.size and is_whole_net([pin], nets, nets[pin])
    }
}

// `nets` has a number for each pin, which is the same for pins that are connected.
pub fn group_pins(nets: [Size]) -> Grouping {
  claim is_grouping_of(result, nets)

  sets = pins_by_net(nets)
  var groups = List<List<Size>>(), unconnected = List<Size>()
  for done, pins in sets {
    invariant every pin in 0..nets.size {
      mentions(groups, pin) + unconnected.count(each => each == pin) == mentions(sets[..done], pin)
    }

    if pins.size == 1 { unconnected.push(pins[0]) } else { groups.push(pins) }
  }

  Grouping { groups, unconnected }
}

fn pins_by_net(nets: [Size]) -> List<List<Size>> {
  claim every pin in 0..nets.size { mentions(result, pin) == 1 }
  claim every pins in result {
    pins.size >= 1 and pins[0] < nets.size and is_whole_net(pins, nets, nets[pins[0]])
  }

  var by_net = Map<Size, List<Size>>()
  for pin, net in nets {
    invariant every each in 0..nets.size {
      mentions(by_net.values(), each) == if each < pin { 1 } else { 0 }
    }

    invariant every each, pins in by_net {
      pins.size >= 1 and is_whole_net(pins, nets[..pin], each)
    }

    invariant every earlier in 0..pin { by_net.has(nets[earlier]) }

    by_net.get_or_insert(net, []).push(pin)
  }

  by_net.values()
}
