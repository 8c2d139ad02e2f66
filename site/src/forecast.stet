// How each season would go for some works, and the steps that a salmon would meet in it.
import ./ascent { Ascent }
import ./record { Outcome }
import ./seasons { Season }

pub data Outlook { outcome: Outcome, ascent: Ascent }

pub data Forecast { outlooks: List<Outlook> } where outlooks.size == 4

pub fn Forecast.of(self, season: Season) -> read Outlook { @outlooks[Int(season)] }
