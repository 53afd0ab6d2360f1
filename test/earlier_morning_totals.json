{"totals": {"riders": 974, "corrected_runs": 11, "rejected_runs": 1},
 "included": [
   {"vehicle": "101", "totals": {"riders": 264, "corrected_runs": 3, "rejected_runs": 0}},
   {"vehicle": "102", "totals": {"riders": 232, "corrected_runs": 3, "rejected_runs": 0}},
   {"vehicle": "205", "totals": {"riders": 330, "corrected_runs": 3, "rejected_runs": 0}},
   {"vehicle": "206", "totals": {"riders": 148, "corrected_runs": 2, "rejected_runs": 1}}],
 "excluded": [],
 "max_correction_percent": 10,
 "skipped_lines": 0,
 "feed": {"bytes": 5129, "sha256": "c799b656e7d76fd464884a7c35b72b1b1bf992e47e23ded5e33ecce9222d4969"},
 "rejected": [{"vehicle": "206", "run": 2, "stops": [
   {"trip": "12 out 06:41", "name": "Mill Lane", "doors": [{"on": 3, "off": 0}, {"on": 0, "off": 0}]},
   {"trip": "12 out 06:41", "name": "Orchard", "doors": [{"on": 8, "off": 0}, {"on": 1, "off": 0}]},
   {"trip": "12 out 06:41", "name": "College", "doors": [{"on": 5, "off": 1}, {"on": 1, "off": 5}]},
   {"trip": "12 out 06:41", "name": "Market", "doors": [{"on": 1, "off": 3}, {"on": 1, "off": 8}]},
   {"trip": "12 out 06:41", "name": "Town Hall", "doors": [{"on": 2, "off": 0}, {"on": 0, "off": 13}]},
   {"trip": "12 out 06:41", "name": "Arena", "doors": [{"on": 0, "off": 4}, {"on": 0, "off": 10}]},
   {"trip": "12 back 06:53", "name": "Arena", "doors": [{"on": 3, "off": 0}, {"on": 3, "off": 0}]},
   {"trip": "12 back 06:53", "name": "Town Hall", "doors": [{"on": 7, "off": 1}, {"on": 1, "off": 9}]},
   {"trip": "12 back 06:53", "name": "Market", "doors": [{"on": 2, "off": 0}, {"on": 3, "off": 12}]},
   {"trip": "12 back 06:53", "name": "College", "doors": [{"on": 1, "off": 1}, {"on": 1, "off": 13}]},
   {"trip": "12 back 06:53", "name": "Orchard", "doors": [{"on": 2, "off": 4}, {"on": 0, "off": 18}]},
   {"trip": "12 back 06:53", "name": "Mill Lane", "doors": [{"on": 0, "off": 3}, {"on": 0, "off": 8}]}]}]}
