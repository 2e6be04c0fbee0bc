{"wear": {"types": [{"name": "Hob", "verdict": {"costs_less": {"longest": {"shortest": 120, "longest": 140, "runs": 2, "gears": 260, "microns": 450, "microns_per_gear": 1.7307692307692308}, "shorter": {"shortest": 90, "longest": 100, "runs": 2, "gears": 190, "microns": 600, "microns_per_gear": 3.1578947368421053}, "percent": 45}}}], "chart": {"type_name": "Hob", "points": [{"run_id": "06649f04c30bc8a1554ebac3568d2afa", "number": "H-1", "gears": 100, "microns_per_gear": 3, "was_damaged": false}, {"run_id": "06649f04c31398c5315be23fdac2b509", "number": "H-1", "gears": 120, "microns_per_gear": 1.25, "was_damaged": false}, {"run_id": "06649f04c31f509cbd26edb21959c7f6", "number": "H-1", "gears": 140, "microns_per_gear": 2.142857142857143, "was_damaged": false}, {"run_id": "06649f04c32b086933ad2bed20744272", "number": "H-2", "gears": 90, "microns_per_gear": 3.3333333333333335, "was_damaged": false}], "bands": [{"shortest": 90, "longest": 100, "runs": 2, "gears": 190, "microns": 600, "microns_per_gear": 3.1578947368421053}, {"shortest": 120, "longest": 140, "runs": 2, "gears": 260, "microns": 450, "microns_per_gear": 1.7307692307692308}], "verdict": {"costs_less": {"longest": {"shortest": 120, "longest": 140, "runs": 2, "gears": 260, "microns": 450, "microns_per_gear": 1.7307692307692308}, "shorter": {"shortest": 90, "longest": 100, "runs": 2, "gears": 190, "microns": 600, "microns_per_gear": 3.1578947368421053}, "percent": 45}}}}, "screens": [{"cutter": {"id": "06649f04c303f8865ee0a1e36d15db09", "number": "H-1", "type_name": "Hob", "status": "out", "thickness": 13.25, "starting": 14.0, "minimum": 10.0, "sharpenings_left": 13, "gears_left": 1680, "is_borrowed": false, "run": {"id": "06649f04c332d99b328b7a617e3f2031", "operator": "Toolroom lead", "is_mine": true, "may_change": true, "since": "2027-01-09T08:40:02.743Z", "note": ""}}, "version": {"id": "06649f04c303f8865ee0a1e36d15db09", "changes": 12}, "details": {"number": "H-1", "type_name": "Hob", "starting_thickness": 14.0, "minimum_thickness": 10.0}, "life": {"estimated": {"history": {"runs": 3, "gears": 360, "ground": 0.75}, "is_borrowed": false, "sharpenings_left": 13, "has_edge": true, "gears_per_run": 120, "gears_left": 1680}}, "gears_cut": 360, "runs": [{"id": "06649f04c30bc8a1554ebac3568d2afa", "ordinal": 1, "operator": "Toolroom lead", "figures": {"gears": 100, "ground": 0.3, "was_damaged": false}, "note": "", "microns_per_gear": 3, "thickness": 13.7, "grinder": "Toolroom lead", "sharpened_at": "2027-01-09T08:40:02.734Z"}, {"id": "06649f04c31398c5315be23fdac2b509", "ordinal": 2, "operator": "Toolroom lead", "figures": {"gears": 120, "ground": 0.15, "was_damaged": false}, "note": "", "microns_per_gear": 1.25, "thickness": 13.55, "grinder": "Toolroom lead", "sharpened_at": "2027-01-09T08:40:02.737Z"}, {"id": "06649f04c31f509cbd26edb21959c7f6", "ordinal": 3, "operator": "Toolroom lead", "figures": {"gears": 140, "ground": 0.3, "was_damaged": false}, "note": "", "microns_per_gear": 2.142857142857143, "thickness": 13.25, "grinder": "Toolroom lead", "sharpened_at": "2027-01-09T08:40:02.740Z"}], "log": [{"id": "06649f04c332da4010ed2dde507c99c9", "event": "taken", "name": "Toolroom lead", "at": "2027-01-09T08:40:02.743Z"}, {"id": "06649f04c332d8e3a185fe7dbc5c8b25", "event": {"corrected": [2, {"gears": 12, "ground": 0.3, "was_damaged": false}, {"gears": 120, "ground": 0.15, "was_damaged": false}]}, "name": "Toolroom lead", "at": "2027-01-09T08:40:02.743Z"}, {"id": "06649f04c3272015aaa6393fe76c0926", "event": {"sharpened": 0.3}, "name": "Toolroom lead", "at": "2027-01-09T08:40:02.740Z"}, {"id": "06649f04c323381ecfafa430e6f7f79f", "event": {"handed_in": 140}, "name": "Toolroom lead", "at": "2027-01-09T08:40:02.739Z"}, {"id": "06649f04c31f51f27e47d5ce1b3e1916", "event": "taken", "name": "Toolroom lead", "at": "2027-01-09T08:40:02.738Z"}, {"id": "06649f04c31b68f5eb3e2c4276b22bea", "event": {"sharpened": 0.3}, "name": "Toolroom lead", "at": "2027-01-09T08:40:02.737Z"}, {"id": "06649f04c31780163061c6c8eca6ac6c", "event": {"handed_in": 12}, "name": "Toolroom lead", "at": "2027-01-09T08:40:02.736Z"}, {"id": "06649f04c3139905f1099c96ec0cac0f", "event": "taken", "name": "Toolroom lead", "at": "2027-01-09T08:40:02.735Z"}, {"id": "06649f04c30fb13629eb874930be4168", "event": {"sharpened": 0.3}, "name": "Toolroom lead", "at": "2027-01-09T08:40:02.734Z"}, {"id": "06649f04c30fb05647de212c8c48d96f", "event": {"handed_in": 100}, "name": "Toolroom lead", "at": "2027-01-09T08:40:02.734Z"}, {"id": "06649f04c30bc9c1e8c8041d0db395e2", "event": "taken", "name": "Toolroom lead", "at": "2027-01-09T08:40:02.733Z"}, {"id": "06649f04c303f96a54ecc12c435fa692", "event": {"registered": {"number": "H-1", "type_name": "Hob", "starting_thickness": 14.0, "minimum_thickness": 10.0}}, "name": "Toolroom lead", "at": "2027-01-09T08:40:02.731Z"}]}, {"cutter": {"id": "06649f04c327213aa067d812a64391ed", "number": "H-2", "type_name": "Hob", "status": "waiting", "thickness": 13.7, "starting": 14.0, "minimum": 10.0, "sharpenings_left": 14, "gears_left": 1568, "is_borrowed": true, "run": {"id": "06649f04c336c09d720e6b7d71bba3c4", "operator": "Toolroom lead", "is_mine": true, "may_change": true, "since": "2027-01-09T08:40:02.744Z", "gears": 80, "note": "Chipped"}}, "version": {"id": "06649f04c327213aa067d812a64391ed", "changes": 7}, "details": {"number": "H-2", "type_name": "Hob", "starting_thickness": 14.0, "minimum_thickness": 10.0}, "life": {"estimated": {"history": {"runs": 4, "gears": 450, "ground": 1.05}, "is_borrowed": true, "sharpenings_left": 14, "has_edge": false, "gears_per_run": 112, "gears_left": 1568}}, "gears_cut": 170, "runs": [{"id": "06649f04c32b086933ad2bed20744272", "ordinal": 1, "operator": "Toolroom lead", "figures": {"gears": 90, "ground": 0.3, "was_damaged": false}, "note": "", "microns_per_gear": 3.3333333333333335, "thickness": 13.7, "grinder": "Toolroom lead", "sharpened_at": "2027-01-09T08:40:02.742Z"}], "log": [{"id": "06649f04c33aa804c0d8dae7cc8d9d06", "event": {"recounted": [800, 80]}, "name": "Toolroom lead", "at": "2027-01-09T08:40:02.745Z"}, {"id": "06649f04c336c27bc5b717ea69c1b1c5", "event": {"handed_in": 800}, "name": "Toolroom lead", "at": "2027-01-09T08:40:02.744Z"}, {"id": "06649f04c336c111daea9634bff58395", "event": "taken", "name": "Toolroom lead", "at": "2027-01-09T08:40:02.744Z"}, {"id": "06649f04c32ef03b30c5f58038ce9945", "event": {"sharpened": 0.3}, "name": "Toolroom lead", "at": "2027-01-09T08:40:02.742Z"}, {"id": "06649f04c32b0aed56f2a86970a2ddd0", "event": {"handed_in": 90}, "name": "Toolroom lead", "at": "2027-01-09T08:40:02.741Z"}, {"id": "06649f04c32b0952a1f7238e4bc6806d", "event": "taken", "name": "Toolroom lead", "at": "2027-01-09T08:40:02.741Z"}, {"id": "06649f04c327221f04b9ce9338fc0983", "event": {"registered": {"number": "H-2", "type_name": "Hob", "starting_thickness": 14.0, "minimum_thickness": 10.0}}, "name": "Toolroom lead", "at": "2027-01-09T08:40:02.740Z"}]}]}
