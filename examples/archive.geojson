{"type": "FeatureCollection", "features": [
  {"type": "Feature", "id": "buenos-aires",
   "geometry": {"type": "Polygon", "coordinates": [
     [[-58.52, -34.70], [-58.33, -34.73], [-58.29, -34.55], [-58.48, -34.52], [-58.52, -34.70]],
     [[-58.44, -34.63], [-58.43, -34.59], [-58.38, -34.60], [-58.39, -34.65], [-58.44, -34.63]]]},
   "properties": {"datetime": "2026-11-03T13:52:10Z", "cell_budget": 200,
     "clouds": {"type": "Polygon", "coordinates": [
       [[-58.36, -34.57], [-58.28, -34.62], [-58.25, -34.52], [-58.35, -34.51], [-58.36, -34.57]]]}}},
  {"type": "Feature", "id": "taveuni",
   "geometry": {"type": "Polygon", "coordinates": [
     [[179.85, -17.02], [-179.88, -17.06], [-179.82, -16.70], [179.91, -16.66], [179.85, -17.02]]]},
   "properties": {"datetime": "2026-11-04T22:15:41Z", "cell_budget": 6}},
  {"type": "Feature", "id": "south-pole",
   "geometry": {"type": "Polygon", "coordinates": [
     [[-150, -85], [-60, -84], [30, -86], [120, -83], [-150, -85]]]},
   "properties": {"datetime": "2026-12-21T09:00:05Z"}}
]}
