# Who Still Uses This

An HTTP service that totals which interface fields marketplace apps use, and predicts who would be
affected by retiring any set of them.
