// The one card that's open: what it's about, and what it says as of the last report.
import ../picture/choice { Choice }
import ../world { World }
import ./airport_card { AirportCard, Departures }
import ./delays_card { Delays, DelaysCard }
import ./flight_card { FlightCard, Story }
import ./sector_card { Outlook, SectorCard }

pub type OpenCard = flight(Story) | sector(Outlook) | airport(Departures) | delays(Delays)

pub fn OpenCard.of(world: World, chosen: Choice) -> OpenCard {
  match chosen {
    :flight(id) => :flight(Story.of(world, id))
    :sector(sector) => :sector(Outlook.of(world, sector))
    :airport(airport) => :airport(Departures.of(world, airport))
    :delays => :delays(Delays.of(world))
  }
}

pub fn OpenCard.choice(self) -> Choice {
  match self {
    :flight(story) => :flight(story.id)
    :sector(outlook) => :sector(outlook.sector)
    :airport(departures) => :airport(departures.airport)
    :delays(_) => :delays
  }
}

pub view ChosenCard(card: OpenCard) {
  match card {
    :flight(story) => <FlightCard story={story}/>
    :sector(outlook) => <SectorCard outlook={outlook}/>
    :airport(departures) => <AirportCard departures={departures}/>
    :delays(delays) => <DelaysCard delays={delays}/>
  }
}
