// The spec's three rules, for every state that a cluster can reach: with any number of servers, any
// crashes and timeouts, and any loss, delay or repetition of messages.
import ./cluster { Cluster }
import ./epochs { is_committed }

// No receipt goes out before its epoch is committed. By then, every server has that epoch on its
// disk, either merged or beside its vote.
pub proof fn no_receipt_before_its_commit(cluster: Cluster) {
  claim every packet in cluster.network.packets.items() {
    if packet.message is :to_desk(:receipt(receipt)) {
      is_committed(cluster.coordinator.log.outcomes, receipt.epoch)
        and every server in cluster.servers {
          server.disk.merged_epochs.has(receipt.epoch) or server.has_voted(receipt.epoch)
        }
    }
  }
}

// Every server that has heard of the latest commit or cancel is at the same boundary. It has merged
// all of the committed epochs, and no others.
pub proof fn every_server_has_the_same_boundary(cluster: Cluster, number: Int) {
  spec log = cluster.coordinator.log
  claim every server in cluster.servers {
    if server.disk.epoch.number == log.open.number {
      server.disk.epoch.base == log.open.base
        and server.disk.merged_epochs.any(merged => merged == number)
          == is_committed(log.outcomes, number)
    }
  }
}

// A committed checklist refers only to documents from committed epochs, so never from canceled
// ones.
pub proof fn no_checklist_has_a_canceled_document(cluster: Cluster) {
  claim every server in cluster.servers {
    every _, row in server.disk.committed.table.rows {
      if row.content is :checklist_item(_, document) {
        is_committed(cluster.coordinator.log.outcomes, document.epoch)
      }
    }
  }
}
