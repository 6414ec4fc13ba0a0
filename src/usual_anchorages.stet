// The anchorages that a moderator can start the list with. Each note says only where the place is,
// since conditions are what the board is for.
import ../share/islands { Island }
import ./anchorages { Details }
import ./state { About, AnchorageName }

fn bay(island: Island, name: AnchorageName, about: About) -> Details {
  Details { name, island, about }
}

pub const usual_anchorages: List<Details> = [
  bay(:st_vincent, "Blue Lagoon", "Behind the reef, at the south end of the island."),
  bay(:st_vincent, "Young Island Cut", "Between Young Island and Villa Beach."),
  bay(:bequia, "Admiralty Bay", "The main harbour, off Port Elizabeth."),
  bay(:bequia, "Princess Margaret Beach", "On the south side of Admiralty Bay."),
  bay(:bequia, "Lower Bay", "The next beach south of Princess Margaret."),
  bay(:bequia, "Friendship Bay", "On the south coast."),
  bay(:mustique, "Britannia Bay", "On the west coast, off Lovell Village."),
  bay(:canouan, "Charlestown Bay", "The main bay, on the west coast."),
  bay(:canouan, "Rameau Bay", "Just north of Charlestown Bay."),
  bay(:mayreau, "Salt Whistle Bay", "At the north end of the island."),
  bay(:mayreau, "Saline Bay", "On the west coast, below the village."),
  bay(:mayreau, "Windward Bay", "On the east coast, facing the Cays."),
  bay(:tobago_cays, "Horseshoe Reef", "In the lagoon, between the cays and the reef."),
  bay(:tobago_cays, "Baradal", "Beside the turtle sanctuary."),
  bay(:tobago_cays, "The Cut", "Between Petit Rameau and Petit Bateau."),
  bay(:tobago_cays, "Petit Tabac", "Outside Horseshoe Reef."),
  bay(:union, "Clifton Harbour", "The main harbour, at the east end."),
  bay(:union, "Chatham Bay", "The wide bay on the west coast."),
  bay(:union, "Frigate Island", "On the south coast, off Ashton."),
  bay(:palm, "Casuarina Beach", "On the west side, across from Clifton."),
  bay(:petit_st_vincent, "South Anchorage", "Off the jetty, facing Petite Martinique."),
  bay(:petit_st_vincent, "Mopion", "The sandbar to the north-west."),
  bay(:petite_martinique, "Sanchez", "Off the main jetty."),
  bay(:carriacou, "Hillsborough", "Off the town, on the west coast."),
  bay(:carriacou, "Sandy Island", "In Hillsborough Bay, off Paradise Beach."),
  bay(:carriacou, "Tyrrel Bay", "In the south-west, off Harvey Vale."),
  bay(:carriacou, "Anse La Roche", "A cove near the north end."),
]
