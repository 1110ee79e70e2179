// Finds today's offices by name. Working out a name's key is slow, so it's done once for each.
import ./names
import ./network { Network }

pub type Directory { pub readonly network: read Network, by_key: Map<Text, Size> }
  claim every key, office in @by_key {
    office < @network.offices.size and names.key(@network.offices[office].name) == key
  }
  claim every office in @network.offices { @by_key.has(names.key(office.name)) }

pub fn Directory.new(network: Network) -> Directory {
  claim result.network == network

  var by_key = Map<Text, Size>()
  for i, office in network.offices { by_key[names.key(office.name)] = i }
  Directory { network, by_key }
}

pub fn Directory.find(self, name: Str) -> Size? {
  claim (result is none)
    == every office in @network.offices { names.key(office.name) != names.key(name) }
  claim if result is some(office) {
    office < @network.offices.size and names.key(@network.offices[office].name) == names.key(name)
  }

  @by_key.get(names.key(name))
}
