{"stet_version":2,"began":"2027-01-06T06:00:00Z","speed":1,"last_reading":{"boot":"earlier","uptime":60,"date":"2027-01-06T20:17:30Z"},"firing":{"plan":{"stages":[{"temperature":540.0,"rate":150},{"temperature":600.0,"rate":60},{"temperature":1220.0,"rate":100},{"temperature":1220.0,"rate":100,"soak":1200},{"temperature":1000.0,"rate":150},{"temperature":1000.0,"rate":150,"soak":1800},{"temperature":800.0,"rate":100}],"limits":{"bands":[{"low":540.0,"high":600.0,"rate":60},{"low":0.0,"high":2000.0,"rate":150}],"tolerance":5.0,"continue_within":{"degrees":15.0,"time":600},"reheat_rate":80,"give_up_past":{"degrees":300.0,"time":1200}},"cooling_stage":4,"aim":{"cone":"cone_6","accepted":90}},"course":{"stage":7,"soaked":0.0,"target":800.0,"is_given_up":false},"temperature":800.0,"age":51450.0,"events":[{"at":0,"temperature":20.0,"what":"started"},{"at":12510.0,"temperature":540.0,"what":{"stage_ended":[0,0.0]}},{"at":16110.0,"temperature":600.0,"what":{"stage_ended":[1,0.0]}},{"at":38460.0,"temperature":1220.0,"what":{"stage_ended":[2,0.0]}},{"at":40320.0,"temperature":1133.292,"what":{"resumed":{"last_temperature":1220.0,"last_course":{"stage":3,"soaked":660.0,"target":1220.0,"is_given_up":false},"outage":{"away":{"time":1200.0,"is_known":true},"total_away":1200.0,"heat_lost":86.708,"was_cooling":false,"heat_work":1482.592329},"decision":"cool_early","revised":{"stage":4,"soaked":0.0,"target":1133.292,"is_given_up":false}}}},{"at":43560.0,"temperature":1000.0,"what":{"stage_ended":[4,0.0]}},{"at":44220.0,"temperature":1000.0,"what":{"resumed":{"last_temperature":1000.0,"last_course":{"stage":5,"soaked":600.0,"target":1000.0,"is_given_up":false},"outage":{"away":{"time":60.0,"is_known":true},"total_away":1260.0,"heat_lost":0.0,"was_cooling":true,"heat_work":1482.592329},"decision":"cut_soak_short","revised":{"stage":5,"soaked":600.0,"target":1000.0,"is_given_up":false}}}},{"at":44220.0,"temperature":1000.0,"what":{"stage_ended":[5,600.0]}},{"at":51450.0,"temperature":800.0,"what":{"stage_ended":[6,0.0]}}],"time_away":1260.0,"heat_work":1482.592329,"time_forgiven":0.0,"hottest":800.0}}