{"began":"2027-01-06T18:00:00Z","speed":1,"last_reading":{"boot":"earlier","uptime":60,"date":"2027-01-06T21:58:00Z"},"firing":{"plan":{"stages":[{"temperature":500.0,"rate":300},{"temperature":480.0,"rate":100},{"temperature":480.0,"rate":100,"soak":14400},{"temperature":450.0,"rate":100}],"limits":{"bands":[{"low":0.0,"high":2000.0,"rate":300}],"tolerance":5.0,"continue_within":{"degrees":15.0,"time":900},"reheat_rate":80,"give_up_past":{"degrees":300.0,"time":10800},"forgiveness":{"below":600.0,"time":18000}},"cooling_stage":1},"course":{"stage":4,"soaked":0.0,"target":450.0,"is_given_up":false},"temperature":450.0,"age":14280.0,"events":[{"at":0,"temperature":20.0,"what":"started"},{"at":4830.0,"temperature":100.495,"what":{"resumed":{"last_temperature":120.0,"last_course":{"stage":0,"soaked":0.0,"target":122.5,"is_given_up":false},"outage":{"away":{"time":3600.0,"is_known":true},"total_away":0.0,"heat_lost":19.505,"was_cooling":false,"heat_work":0.0},"decision":"forgive","revised":{"stage":0,"soaked":0.0,"target":100.495,"is_given_up":false}}}},{"at":9660.0,"temperature":500.0,"what":{"stage_ended":[0,0.0]}},{"at":10410.0,"temperature":480.0,"what":{"stage_ended":[1,0.0]}},{"at":13590.0,"temperature":468.643,"what":{"resumed":{"last_temperature":480.0,"last_course":{"stage":2,"soaked":2700.0,"target":480.0,"is_given_up":false},"outage":{"away":{"time":480.0,"is_known":true},"total_away":0.0,"heat_lost":11.357,"was_cooling":true,"heat_work":0.0},"decision":"forgive","revised":{"stage":2,"soaked":2700.0,"target":468.643,"is_given_up":false}}}},{"at":13590.0,"temperature":468.643,"what":{"stage_ended":[2,2700.0]}},{"at":14280.0,"temperature":450.0,"what":{"stage_ended":[3,0.0]}}],"time_away":0.0,"heat_work":0.0,"time_forgiven":4080.0,"hottest":450.0}}