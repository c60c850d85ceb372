{"began":"2027-01-06T18:00:00Z","speed":1,"last_reading":{"boot":"earlier","uptime":60,"date":"2027-01-07T02:10:30Z"},"firing":{"plan":{"stages":[{"temperature":90.0,"rate":60},{"temperature":90.0,"rate":60,"soak":28800},{"temperature":80.0,"rate":10}],"limits":{"bands":[{"low":0.0,"high":2000.0,"rate":150}],"tolerance":5.0,"continue_within":{"degrees":15.0,"time":600},"reheat_rate":80,"give_up_past":{"degrees":300.0,"time":10800}},"cooling_stage":2},"course":{"stage":3,"soaked":0.0,"target":46.0,"is_given_up":true},"temperature":46.0,"age":29430.0,"events":[{"at":0,"temperature":20.0,"what":"started"},{"at":4230.0,"temperature":90.0,"what":{"stage_ended":[0,0.0]}},{"at":29430.0,"temperature":46.0,"what":{"resumed":{"last_temperature":90.0,"last_course":{"stage":1,"soaked":10800.0,"target":90.0,"is_given_up":false},"outage":{"away":{"time":14400.0,"is_known":true},"total_away":14400.0,"heat_lost":44.0,"was_cooling":false,"heat_work":0.0},"decision":{"give_up":"too_long"},"revised":{"stage":2,"soaked":0.0,"target":46.0,"is_given_up":true}}}},{"at":29430.0,"temperature":46.0,"what":{"stage_ended":[2,0.0]}}],"time_away":14400.0,"heat_work":0.0,"hottest":46.0}}