// The depot's feed table, which everyone who is signed in may read.
import time { Date }
import server/backend { Now, User }
import ../share/feed_table { FeedTable }
import ../share/weeks
import ./state { State }

export query current(_user: User, db: State) -> FeedTable { db.feed }

// A phone's own clock or time zone may be wrong.
export query today(_user: User, now: Now) -> Date { weeks.today(now) }
