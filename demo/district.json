{
  "name": "Río Claro",
  "time_zone": "America/Santiago",
  "area": { "south": -37.5, "west": -73.5, "north": -36.5, "east": -72.5 },
  "villages": [
    { "name": "Los Maitenes", "lat": -36.955, "lon": -72.93 },
    { "name": "El Peral", "lat": -37.19, "lon": -72.81 },
    { "name": "Quebrada Honda", "lat": -36.82, "lon": -73.11 }
  ],
  "industrial_sites": [{ "name": "Pulp mill", "lat": -37.0, "lon": -73.225, "radius_m": 300 }]
}
