// The anchorages that a moderator can start the list with. Each note says only where the place is,
// since conditions are what the board is for.
import ../share/islands { Island }
import ./anchorages { Details }
import ./state { About, AnchorageName }

pub fn all() -> List<Details> {
  bays.map(((island, name, about)) => Details {
    name: AnchorageName.of(name) else panic("each of these has a short name"),
    island,
    about: About.of(about) else panic("each of these has a short note"),
  })
}

const bays: List<(Island, Text, Text)> = [
  (:st_vincent, "Blue Lagoon", "Behind the reef, at the south end of the island."),
  (:st_vincent, "Young Island Cut", "Between Young Island and Villa Beach."),
  (:bequia, "Admiralty Bay", "The main harbour, off Port Elizabeth."),
  (:bequia, "Princess Margaret Beach", "On the south side of Admiralty Bay."),
  (:bequia, "Lower Bay", "The next beach south of Princess Margaret."),
  (:bequia, "Friendship Bay", "On the south coast."),
  (:mustique, "Britannia Bay", "On the west coast, off Lovell Village."),
  (:canouan, "Charlestown Bay", "The main bay, on the west coast."),
  (:canouan, "Rameau Bay", "Just north of Charlestown Bay."),
  (:mayreau, "Salt Whistle Bay", "At the north end of the island."),
  (:mayreau, "Saline Bay", "On the west coast, below the village."),
  (:mayreau, "Windward Bay", "On the east coast, facing the Cays."),
  (:tobago_cays, "Horseshoe Reef", "In the lagoon, between the cays and the reef."),
  (:tobago_cays, "Baradal", "Beside the turtle sanctuary."),
  (:tobago_cays, "The Cut", "Between Petit Rameau and Petit Bateau."),
  (:tobago_cays, "Petit Tabac", "Outside Horseshoe Reef."),
  (:union, "Clifton Harbour", "The main harbour, at the east end."),
  (:union, "Chatham Bay", "The wide bay on the west coast."),
  (:union, "Frigate Island", "On the south coast, off Ashton."),
  (:palm, "Casuarina Beach", "On the west side, across from Clifton."),
  (:petit_st_vincent, "South Anchorage", "Off the jetty, facing Petite Martinique."),
  (:petit_st_vincent, "Mopion", "The sandbar to the north-west."),
  (:petite_martinique, "Sanchez", "Off the main jetty."),
  (:carriacou, "Hillsborough", "Off the town, on the west coast."),
  (:carriacou, "Sandy Island", "In Hillsborough Bay, off Paradise Beach."),
  (:carriacou, "Tyrrel Bay", "In the south-west, off Harvey Vale."),
  (:carriacou, "Anse La Roche", "A cove near the north end."),
]
