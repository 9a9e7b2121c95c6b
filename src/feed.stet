// The depot's feed table, which everyone who is signed in may read.
import server/backend { User }
import ../share/feed_table { FeedTable }
import ./state { State }

export query current(_user: User, db: State) -> FeedTable { db.feed }
