# revalidate

Keeps a large JSON document's errors current, by rerunning only the rules that an edit can affect.
