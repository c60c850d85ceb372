{"began":"2027-01-06T18:00:00Z","speed":1,"last_reading":{"boot":"earlier","uptime":60,"date":"2027-01-07T01:31:30Z"},"firing":{"plan":{"stages":[{"temperature":400.0,"rate":300},{"temperature":400.0,"rate":300,"soak":3600},{"temperature":100.0,"rate":50}],"limits":{"bands":[{"low":0.0,"high":2000.0,"rate":300}],"tolerance":5.0,"continue_within":{"degrees":15.0,"time":900},"reheat_rate":80,"give_up_past":{"degrees":100.0,"time":10800},"forgiveness":{"below":200.0,"time":43200}},"cooling_stage":2},"course":{"stage":3,"soaked":0.0,"target":100.0,"is_given_up":true},"temperature":104.932,"age":27090.0,"events":[{"at":0,"temperature":20.0,"what":"started"},{"at":4590.0,"temperature":400.0,"what":{"stage_ended":[0,0.0]}},{"at":12390.0,"temperature":252.41,"what":{"resumed":{"last_temperature":400.0,"last_course":{"stage":1,"soaked":600.0,"target":400.0,"is_given_up":false},"outage":{"away":{"time":7200.0,"is_known":true},"total_away":7200.0,"heat_lost":147.59,"was_cooling":false,"heat_work":0.0},"decision":{"give_up":"too_cold"},"revised":{"stage":2,"soaked":0.0,"target":252.41,"is_given_up":true}}}},{"at":19800.0,"temperature":160.912,"what":{"resumed":{"last_temperature":179.674,"last_course":{"stage":2,"soaked":0.0,"target":174.618,"is_given_up":true},"outage":{"away":{"time":1800.0,"is_known":true},"total_away":7200.0,"heat_lost":-60.912,"was_cooling":true,"heat_work":0.0},"decision":"forgive","revised":{"stage":2,"soaked":0.0,"target":160.912,"is_given_up":true}}}},{"at":27090.0,"temperature":104.932,"what":{"stage_ended":[2,0.0]}}],"time_away":7200.0,"heat_work":0.0,"time_forgiven":1800.0,"hottest":104.932}}