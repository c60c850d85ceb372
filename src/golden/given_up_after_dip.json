{"stet_version":2,"began":"2027-01-06T06:00:00Z","speed":1,"last_reading":{"boot":"earlier","uptime":60,"date":"2027-01-06T13:48:30Z"},"firing":{"plan":{"stages":[{"temperature":500.0,"rate":150},{"temperature":400.0,"rate":60},{"temperature":530.0,"rate":150},{"temperature":530.0,"rate":150,"soak":3600},{"temperature":450.0,"rate":60},{"temperature":450.0,"rate":60,"soak":1800},{"temperature":400.0,"rate":60}],"limits":{"bands":[{"low":540.0,"high":600.0,"rate":60},{"low":0.0,"high":2000.0,"rate":150}],"tolerance":5.0,"continue_within":{"degrees":15.0,"time":600},"reheat_rate":80,"give_up_past":{"degrees":300.0,"time":10800}},"cooling_stage":4},"course":{"stage":7,"soaked":0.0,"target":400.0,"is_given_up":true},"temperature":400.0,"age":28110.0,"events":[{"at":0,"temperature":20.0,"what":"started"},{"at":11550.0,"temperature":500.0,"what":{"stage_ended":[0,0.0]}},{"at":14550.0,"temperature":428.901,"what":{"resumed":{"last_temperature":480.0,"last_course":{"stage":1,"soaked":0.0,"target":479.5,"is_given_up":false},"outage":{"away":{"time":1800.0,"is_known":true},"total_away":1800.0,"heat_lost":-28.901,"was_cooling":false,"heat_work":0.0},"decision":"carry_on","revised":{"stage":1,"soaked":0.0,"target":428.901,"is_given_up":false}}}},{"at":16320.0,"temperature":400.0,"what":{"stage_ended":[1,0.0]}},{"at":19440.0,"temperature":530.0,"what":{"stage_ended":[2,0.0]}},{"at":20640.0,"temperature":523.665,"what":{"resumed":{"last_temperature":530.0,"last_course":{"stage":3,"soaked":900.0,"target":530.0,"is_given_up":false},"outage":{"away":{"time":300.0,"is_known":false},"total_away":2100.0,"heat_lost":6.335,"was_cooling":false,"heat_work":0.0},"decision":{"give_up":"time_unknown"},"revised":{"stage":4,"soaked":0.0,"target":523.665,"is_given_up":true}}}},{"at":25110.0,"temperature":450.0,"what":{"stage_ended":[4,0.0]}},{"at":25110.0,"temperature":450.0,"what":{"stage_ended":[5,0.0]}},{"at":28110.0,"temperature":400.0,"what":{"stage_ended":[6,0.0]}}],"time_away":2100.0,"heat_work":0.0,"time_forgiven":0.0,"hottest":400.0}}