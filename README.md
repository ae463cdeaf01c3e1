# Tax residence from travel

Turns arrivals and departures into periods of tax residence.
