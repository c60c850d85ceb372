{"began":"2027-01-06T09:00:00Z","speed":1,"last_reading":{"boot":"earlier","uptime":5000,"date":"2027-01-06T10:00:00Z"},"firing":{"plan":{"stages":[{"temperature":60,"rate":300},{"temperature":59,"rate":10},{"temperature":59,"rate":10,"soak":600},{"temperature":55,"rate":10}],"limits":{"bands":[{"low":0,"high":2000,"rate":300}],"tolerance":2,"continue_within":{"degrees":15,"time":600},"reheat_rate":80,"give_up_past":{"degrees":300,"time":120}},"cooling_stage":1},"course":{"stage":2,"soaked":0,"target":59,"is_given_up":false},"temperature":59,"age":1010,"events":[{"at":0,"temperature":20,"what":"started"},{"at":510,"temperature":60,"what":{"stage_ended":[0,0]}},{"at":870,"temperature":59,"what":{"stage_ended":[1,0]}},{"at":940,"temperature":59,"what":{"resumed":{"last_temperature":59,"last_course":{"stage":2,"soaked":0,"target":59,"is_given_up":false},"outage":{"away":{"time":70,"is_known":true},"total_away":70,"heat_lost":0,"was_cooling":true},"decision":"keep_cooling","revised":{"stage":2,"soaked":0,"target":59,"is_given_up":false}}}},{"at":1010,"temperature":59,"what":{"resumed":{"last_temperature":59,"last_course":{"stage":2,"soaked":0,"target":59,"is_given_up":false},"outage":{"away":{"time":70,"is_known":true},"total_away":140,"heat_lost":0,"was_cooling":true},"decision":"keep_cooling","revised":{"stage":2,"soaked":0,"target":59,"is_given_up":false}}}}],"time_away":140,"hottest":59}}