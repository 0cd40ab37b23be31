// Rule 6 of NOTES.md, stated as a run. The program never calls this, and it's here for its claims.
import ./cluster { Cluster }
import ./messages { Client }
import ./proofs/progress { a_busy_client_has_someone_to_ask, is_most }

// Take a cluster in any state that a network could have left it in. If any majority of its offices
// answers a client from then on, that client's edit, lookup or listing finishes.
pub fn finish(edit cluster: Cluster, client: Client, is_reachable: [Bool]) {
  proved require is_reachable.size == cluster.offices.size, is_most(is_reachable)
  proved require client is :editor(_) | :reader(_)
  claim terminates
  claim never panics
  claim not cluster.is_busy(client)

  loop {
    invariant is_reachable.size == cluster.offices.size
    decreases cluster.backlog(client)

    requests = cluster.send_requests()
    proof if cluster.is_busy(client) {
      a_busy_client_has_someone_to_ask(cluster, client, is_reachable)
    }

    request =
      requests.first_where(sent => sent.client == client and is_reachable[sent.office]) else return
    :send([reply]) = cluster.deliver(request) else never
    _ = cluster.deliver(reply)
  }
}
